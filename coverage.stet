// Says which arrays a layout guards. It goes by where the gaps really are, and not by what was
// asked for, so a slip in placing guards can't make an array look safer than it is.

import ./geometry { Geometry, instance_count }
import ./spans { Span, are_apart, covers, holds_data, lie_within }
import ./tree { Active, Tree, root }

// A record's bytes, while the members in `active` are.
pub type Coverage {
  pub readonly geometry: Geometry,
  pub readonly active: List<Int?>,
  pub readonly used: List<Span>,
  pub readonly guards: List<Span>,
}
  claim are_apart(@used), are_apart(@guards)

internal fn Coverage.new(tree: Tree, take geometry: Geometry, active: Active = []) -> Coverage {
  proved require geometry.lays_out(tree)
  spec size = (old geometry).record_size(tree)
  claim result.geometry == old geometry, result.active == active
  claim lie_within(result.used, size), lie_within(result.guards, size)
  claim every offset: Int {
    covers(result.used, offset) == holds_data(tree, result.geometry, root, offset, active)
  }

  claim every offset in 0..size { covers(result.guards, offset) != covers(result.used, offset) }

  used = spans.used_spans(tree, geometry, root, active)
  guards = spans.gaps(used, geometry.record_size(tree))
  Coverage { geometry, active: copy active, used, guards }
}

// The members that use the most bytes. With those active, an overrun crosses the least padding.
internal fn fullest_members(tree: Tree, geometry: Geometry) -> List<Int?> {
  proved require geometry.lays_out(tree)

  var active = List<Int?>.filled(tree.nodes.size, none)
  for id, node in reverse tree.nodes {
    if not node.is_switched { continue }
    fullest = node.children.find_max_by(member => {
      spans.used_spans(tree, geometry, member, active).sum(span => span.size)
    })

    active[id] = fullest
  }

  active
}

// Asks something of the coverage while the members around a node are active. For a node that isn't
// in a member that's this coverage, which is lent because it may be too large to copy for each one.
internal inline fn Coverage.around<T: Owned>(
  self,
  tree: Tree,
  id: Int,
  ask: fn(Coverage) -> T,
) -> T {
  proved require @geometry.lays_out(tree)

  active = tree.activate(@active, id) else return ask(self)
  ask(Coverage.new(tree, @geometry, active))
}

// Whether `size` guard bytes come right after every instance of a node.
pub spec fn is_followed(
  tree: Tree,
  geometry: Geometry,
  guards: [Span],
  id: Int,
  size: Int,
) -> Bool {
  require geometry.extents.size == tree.nodes.size, 0 <= id < tree.nodes.size

  every number in 0..instance_count(tree, id) {
    is_run(guards, geometry.start_of(tree, id, number) + geometry.extents[id].size, size)
  }
}

// The same, where the guards are the record's bytes that aren't in use while these members are.
pub spec fn is_followed_while(
  tree: Tree,
  geometry: Geometry,
  active: Active,
  id: Int,
  size: Int,
) -> Bool {
  require geometry.lays_out(tree), 0 <= id < tree.nodes.size

  every number in 0..instance_count(tree, id) {
    end = geometry.start_of(tree, id, number) + geometry.extents[id].size
    every offset in end..end + size {
      0 <= offset < geometry.record_size(tree)
        and not holds_data(tree, geometry, root, offset, active)
    }
  }
}

pub proof fn runs_are_free_bytes(
  tree: Tree,
  geometry: Geometry,
  active: Active,
  guards: [Span],
  id: Int,
  size: Int,
) {
  spec record_size = geometry.record_size(tree)

  require geometry.lays_out(tree), 0 <= id < tree.nodes.size, lie_within(guards, record_size)
  require every offset in 0..record_size {
    covers(guards, offset) != holds_data(tree, geometry, root, offset, active)
  }

  claim if is_followed(tree, geometry, guards, id, size) {
    is_followed_while(tree, geometry, active, id, size)
  }

  claim if is_followed_while(tree, geometry, active, id, 1) {
    is_followed(tree, geometry, guards, id, 1)
  }

  prove every start: Int { is_run(guards, start, 1) == covers(guards, start) }
  prove every number in 0..instance_count(tree, id) {
    end = geometry.start_of(tree, id, number) + geometry.extents[id].size
    if is_followed_while(tree, geometry, active, id, 1) { covers(guards, end) }
  }
}

spec fn is_run(guards: [Span], start: Int, size: Int) -> Bool {
  size == 0 or any guard in guards {
    guard.offset <= start and start + size <= guard.offset + guard.size
  }
}

// The fewest guard bytes that come right after any instance of a node.
pub fn Coverage.guard_size(self, tree: Tree, id: Int) -> Int {
  claim result >= 0
  claim if @geometry.lays_out(tree) {
    is_followed(tree, @geometry, @guards, id, result)
      and not is_followed(tree, @geometry, @guards, id, result + 1)
  }

  instances = @geometry.instances(tree, id)
  var fewest = @guard_bytes_from(instances.end(0))
  for number in 1..instances.count {
    invariant fewest >= 0,
      every done in 0..number { is_run(@guards, instances.end_of(done), fewest) }

    if fewest == 0 { break }
    fewest = min(fewest, @guard_bytes_from(instances.end(number)))
  }

  fewest
}

// Whether the byte after some instance of a node is in use, and can't be moved away from it.
pub fn Coverage.is_hemmed_in(self, tree: Tree, id: Int) -> Bool {
  rigid = tree.rigid_ancestor(id) else return false

  // The rigid node's instances are all alike, so it's enough to look in the first.
  rigid_end = @geometry.instances(tree, rigid).end(0)
  instances = @geometry.instances(tree, id)
  for number in 0..instances.count {
    end = instances.end(number)
    if end >= rigid_end { break }
    if @guard_bytes_from(end) == 0 { return true }
  }

  false
}

fn Coverage.guard_bytes_from(self, offset: Int) -> Int {
  claim result >= 0, is_run(@guards, offset, result), not is_run(@guards, offset, result + 1)

  guard = @guards.get(@guards.partition_point(each => each.end() <= offset)) else return 0
  if guard.offset <= offset { guard.end() - offset } else { 0 }
}

// How many guard bytes lie from `start` up to `end`.
pub fn Coverage.guard_bytes_between(self, start: Int, end: Int) -> Int {
  var total = 0
  for guard in @guards[@guards.partition_point(each => each.end() <= start)..] {
    if guard.offset >= end { break }
    total += min(guard.end(), end) - max(guard.offset, start)
  }

  total
}
