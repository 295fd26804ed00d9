// Says which arrays a layout guards. It goes by where the gaps really are, and not by what was
// asked for, so a slip in placing guards can't make an array look safer than it is.

import ./geometry { Geometry }
import ./spans { Span, are_apart, covers, holds_data, lie_within }
import ./tree { Tree, root }

pub type Coverage {
  pub readonly geometry: Geometry,
  pub readonly used: List<Span>,
  pub readonly guards: List<Span>,
}
  claim are_apart(@used), are_apart(@guards)

pub fn Coverage.new(tree: Tree, take geometry: Geometry) -> Coverage {
  proved require geometry.lays_out(tree)
  spec size = (old geometry).record_size(tree)
  claim result.geometry == old geometry
  claim lie_within(result.used, size), lie_within(result.guards, size)
  claim every offset: Int {
    covers(result.used, offset) == holds_data(tree, result.geometry, root, offset)
  }

  claim every offset in 0..size { covers(result.guards, offset) != covers(result.used, offset) }

  used = spans.used_spans(tree, geometry, root)
  guards = spans.gaps(used, geometry.record_size(tree))
  Coverage { geometry, used, guards }
}

// The fewest guard bytes that come right after any instance of a node.
pub fn Coverage.guard_size(self, tree: Tree, id: Int) -> Int {
  instances = @geometry.instances(tree, id)
  var fewest = @guard_bytes_from(instances.end(0))
  for number in 1..instances.count {
    if fewest == 0 { break }
    fewest = min(fewest, @guard_bytes_from(instances.end(number)))
  }

  fewest
}

// Whether the byte after some instance of a node is in use, and can't be moved away from it.
pub fn Coverage.is_hemmed_in(self, tree: Tree, id: Int) -> Bool {
  rigid = tree.rigid_ancestor(id) else return false

  // The rigid node's instances are all alike, so it's enough to look in the first.
  rigid_end = @geometry.instances(tree, rigid).end(0)
  instances = @geometry.instances(tree, id)
  for number in 0..instances.count {
    end = instances.end(number)
    if end >= rigid_end { break }
    if @guard_bytes_from(end) == 0 { return true }
  }

  false
}

fn Coverage.guard_bytes_from(self, offset: Int) -> Int {
  guard = @guards.get(@guards.partition_point(each => each.end() <= offset)) else return 0
  if guard.offset <= offset { guard.end() - offset } else { 0 }
}

// How many guard bytes come right before an offset.
pub fn Coverage.guard_bytes_before(self, offset: Int) -> Int {
  guard = @guards.get(@guards.partition_point(each => each.end() < offset)) else return 0
  if guard.offset < offset { offset - guard.offset } else { 0 }
}
