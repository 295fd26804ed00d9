// Groups changed bytes by their guard, and guesses which fields overran into it.

import ./reports { Damage, Lineup, Suspect, max_suspects, reported_bytes }
import ./geometry { Geometry }
import ./paths
import ./patterns { ChangedByte }
import ./regions { Region, read_tag }
import ./shortlist { Candidate, Shortlist, Tier }
import ./spans { Span }
import ./tagged
import ./tree { Tree, root }

// What blame needs to know of a layout, and of a scan that begins with the record at `first_at`.
// `scores` has each array's risk by its node, and the highest inside each record and union.
pub data Scene {
  tree: read Tree,
  geometry: read Geometry,
  guards: [Span],
  scores: [Int],
  array_count: Int,
  record_size: Int,
  memory: [u8],
  first_at: Int,
  // Where the last guard or bad tag before the damaged record ends, or at most `first_at` if none
  // was scanned. It may be far back, since a record with a tagged union may have no guards just
  // now.
  earlier_end: Int,
}

// Adds the damage of the record at `at` to that of the earlier records in a scan.
pub fn Scene.add_damage(self, edit found: List<Damage>, changed: [ChangedByte], at: Int) {
  claim reported_bytes(found) == reported_bytes(old found) + changed
  claim every damage in found { (old found).has(damage) or not damage.bytes.is_empty() }
  claim every damage in found { (old found).has(damage) or damage.is_brief() }

  by_guard = changed.chunks_by(byte => @guard_number(byte.offset - at))
  for index, bytes in by_guard {
    invariant reported_bytes(found)
      == reported_bytes(old found) + by_guard[..index].flat_map(each => each)

    number = @guard_number(bytes[0].offset - at)
    guard = Span { offset: at + @guards[number].offset, size: @guards[number].size }
    lineup = @suspects(found, at, number, bytes[0].offset, last_offset(bytes))
    found.push(Damage.of_guard(at, guard, bytes, lineup))
  }
}

// Like `add_damage`, for a record that has tagged unions. This adds its bad tags too, and returns
// where the last of its guards and bad tags ends in the memory.
internal fn Scene.add_tagged_damage(
  self,
  edit found: List<Damage>,
  region: Region,
  changed: [ChangedByte],
  at: Int,
) -> Int {
  claim reported_bytes(found) == reported_bytes(old found) + changed
  claim every damage in found {
    (old found).has(damage) or not damage.bytes.is_empty() or damage.bad_tag is not none
  }

  claim every damage in found { (old found).has(damage) or damage.is_brief() }

  record = @memory[at..at + region.size]
  guards = guards_and_bad_tags(region, record)
  scene = Scene { ..self, guards }
  var rest = changed
  for tag in tagged.bad_tags(region, record) {
    invariant reported_bytes(found) + rest == reported_bytes(old found) + changed

    before = rest.partition_point(byte => byte.offset < at + tag.offset)
    scene.add_damage(edit found, rest[..before], at)
    rest = rest[before..]
    lineup = scene.suspects_of_tag(found, at, tag)
    number = read_tag(record, tag.offset, tag.size)
    found.push(Damage.of_bad_tag(at, Span { ..tag, offset: at + tag.offset }, number, lineup))
  }

  scene.add_damage(edit found, rest, at)
  at + guards[guards.size - 1].end()
}

// A bad tag is blamed like a guard whose bytes have all changed.
fn guards_and_bad_tags(region: Region, record: [u8]) -> List<Span> {
  proved require record.size == region.size

  (tagged.guards(region, record) + tagged.bad_tags(region, record)).sorted_by(span => span.offset)
}

// The suspects of a guard of the record at `at`, given the offsets of its first and last changed
// bytes in the memory.
fn Scene.suspects(self, found: [Damage], at: Int, number: Int, first: Int, last: Int) -> Lineup {
  guard = @guards[number]
  previous_end = @previous_end(at, number)

  // Damage that leaves one guard by its last byte and enters the next by its first is probably one
  // long overrun, which began further back.
  var lineup = Lineup.new()
  if found.last() is some(earlier)
      and previous_end == earlier.guard.end()
      and (earlier.bad_tag is not none or last_offset(earlier.bytes) == earlier.guard.end() - 1)
      and first == at + guard.offset {
    lineup.add(earlier.suspects[0])
  }

  @add_nearby(edit lineup, at, at + guard.offset, previous_end, last)
  lineup
}

// Unlike a guard, a tag may have no field right before it.
fn Scene.suspects_of_tag(self, found: [Damage], at: Int, tag: Span) -> Lineup {
  number = @guard_number(tag.offset)
  var lineup = @suspects(found, at, number, at + tag.offset, at + tag.end() - 1)
  if not lineup.suspects.is_empty() { return lineup }
  if number > 0 {
    guard = @guards[number - 1]
    @add_nearby(edit lineup, at, at + guard.offset, @previous_end(at, number - 1), at + tag.offset)
  } else {
    // This finds the tag itself, which goes by its union's path.
    end = at + tag.end()
    @add_nearby(edit lineup, at, end, end, end)
  }

  lineup
}

// Where the guard before this one ends in the memory.
fn Scene.previous_end(self, at: Int, number: Int) -> Int {
  if number > 0 { at + @guards[number - 1].end() } else { @earlier_end }
}

fn Scene.guard_number(self, offset: Int) -> Int {
  @guards.partition_point(guard => guard.end() <= offset)
}

fn last_offset(bytes: [ChangedByte]) -> Int { bytes[bytes.size - 1].offset }

// One more than a report names is enough to tell whether there are others.
type Finalists = Shortlist<max_suspects + 1>

// An array is a candidate if it ends from `low` to `high`, and a scalar if it ends at
// `guard_start`. Those are offsets in the memory.
data Search {
  low: Int,
  high: Int,
  guard_start: Int,
  // Inside a union whose tag is bad, the other tags mean nothing.
  is_past_bad_tag: Bool = false,
}

// Adds the fields that could have reached a guard without crossing another. First come the arrays
// that it follows, then those further back, and last any scalar that it follows.
fn Scene.add_nearby(
  self,
  edit lineup: Lineup,
  at: Int,
  guard_start: Int,
  previous_end: Int,
  last_changed: Int,
) {
  search = Search { low: previous_end, high: last_changed, guard_start }
  var found = Finalists.new(), start = at
  while start >= @first_at and start + @record_size >= previous_end {
    @collect(edit found, search, root, start)

    // Further back there are only more instances of the same arrays.
    if start < guard_start and found.array_count() == @array_count { break }
    start -= @record_size
  }

  for candidate in found.candidates() { lineup.add(@suspect(candidate)) }
}

fn Scene.suspect(self, candidate: Candidate) -> Suspect {
  last = candidate.end - 1
  offset = (last - @first_at) % @record_size
  path = paths.of_instance(@tree, @geometry, candidate.node, offset)
  Suspect { record_at: last - offset, path }
}

// Looks at the instance of a node that starts at `start`, and at what's in it. Most nodes are
// scalars or arrays of them, and being inline saves a call for each of those.
// allow(may-not-terminate): Each call goes down the tree.
inline fn Scene.collect(self, edit found: Finalists, search: Search, id: Int, start: Int) {
  claim never allocates

  node = @tree.nodes[id]
  end = start + @geometry.extents[id].size
  if end < search.low or start >= search.high { return }

  reach = min(end, search.high)
  tier: Tier = if reach < search.guard_start { :earlier_array } else { :adjacent_array }
  candidate = Candidate { tier, score: @scores[id], end: reach, node: id }
  match node.kind {
    :scalar(_) => if end == search.guard_start {
      found.offer(Candidate { ..candidate, tier: :adjacent_scalar })
    }
    :array(count) => {
      if end <= search.high { found.offer(candidate) }
      if @tree.nodes[node.children[0]].kind is not :scalar(_) {
        @collect_elements(edit found, search, id, start, count)
      }
    }
    // A group has the highest score that's inside it, so nothing there is likelier than it is.
    :group(_) if not found.has_room_for(candidate) => {}
    :group(_) if node.tag_size > 0 => @collect_tag_and_member(edit found, search, id, start)
    :group(_) => @collect_fields(edit found, search, id, start)
  }
}

fn Scene.collect_elements(
  self,
  edit found: Finalists,
  search: Search,
  id: Int,
  start: Int,
  count: Int,
) {
  node = @tree.nodes[id]

  // The nearest instance of anything is in the last element that was reached, or the one before.
  // But a member may only be active in an earlier one.
  stride = @geometry.extents[id].size / count
  last = min((search.high - start) / stride, count - 1)
  first = if node.holds_tags { (search.low - start) / stride - 1 } else { last - 1 }
  for index in reverse max(first, 0)..last + 1 {
    @collect(edit found, search, node.children[0], start + index * stride)
  }
}

fn Scene.collect_tag_and_member(self, edit found: Finalists, search: Search, id: Int, start: Int) {
  node = @tree.nodes[id]
  [tag, union] = node.children else panic("a tagged union has a tag and members")
  @collect(edit found, search, tag, start)
  members_start = start + @geometry.extents[union].offset
  number = read_tag(@memory, start, node.tag_size)
  if not search.is_past_bad_tag and @tree.numbering(id).position_of(number) is some(position) {
    @collect(edit found, search, @tree.nodes[union].children[position], members_start)
  } else {
    @collect(edit found, Search { ..search, is_past_bad_tag: true }, union, members_start)
  }
}

fn Scene.collect_fields(self, edit found: Finalists, search: Search, id: Int, start: Int) {
  node = @tree.nodes[id]
  (low, high) = (search.low - start, search.high - start)

  // A record's fields are in order, so only those in reach are looked at. A union's all start at 0.
  first = if node.kind is :group(:union) {
    0
  } else {
    node.children.partition_point(child => @geometry.extents[child].end() < low)
  }

  for child in node.children[first..] {
    extent = @geometry.extents[child]
    if extent.offset >= high { break }
    if extent.end() >= low { @collect(edit found, search, child, start + extent.offset) }
  }
}
