// Groups changed bytes by their guard, and guesses which fields overran into it.

import ./reports { Damage, Lineup, Suspect, max_suspects, reported_bytes }
import ./geometry { Geometry }
import ./paths
import ./patterns { ChangedByte }
import ./regions { read_tag }
import ./shortlist { Candidate, Shortlist, Tier }
import ./spans { Span }
import ./tree { Tree, root }

// What blame needs to know of a layout, and of a scan that begins with the record at `first_at`.
// `scores` has each array's risk by its node, and the highest inside each record and union.
pub data Scene {
  tree: read Tree,
  geometry: read Geometry,
  scores: [Int],
  array_count: Int,
  record_size: Int,
  memory: [u8],
  first_at: Int,
}

// The places where an overrun would show in the record at `at`. They're its guards just now, and
// any bad tags, since one of those is blamed like a guard whose bytes have all changed.
pub data Checkpoints {
  at: Int,
  // In order, and from the record's start.
  spans: [Span],
  // Where the last checkpoint of an earlier record ends in the memory, or at most the scan's start
  // if there's none. It may be far back, since a record with a tagged union may have no guards just
  // now.
  earlier_end: Int,
}

// The number of the checkpoint that has the byte at `index` in the memory.
pub fn Checkpoints.number_at(self, index: Int) -> Int {
  offset = index - @at
  @spans.partition_point(span => span.end() <= offset)
}

// Where a checkpoint lies in the memory.
pub inline fn Checkpoints.span(self, number: Int) -> Span {
  Span { ..@spans[number], offset: @at + @spans[number].offset }
}

// Where the checkpoint before this one ends in the memory.
pub inline fn Checkpoints.end_before(self, number: Int) -> Int {
  if number > 0 { @span(number - 1).end() } else { @earlier_end }
}

// Adds a report for each guard of a record that has some of these changed bytes.
pub fn Scene.add_damage(
  self,
  edit found: List<Damage>,
  checkpoints: Checkpoints,
  changed: [ChangedByte],
) {
  claim reported_bytes(found) == reported_bytes(old found) + changed
  claim every damage in found { (old found).has(damage) or not damage.bytes.is_empty() }
  claim every damage in found { (old found).has(damage) or damage.is_brief() }

  by_guard = changed.chunks_by(byte => checkpoints.number_at(byte.offset))
  for index, bytes in by_guard {
    invariant reported_bytes(found)
      == reported_bytes(old found) + by_guard[..index].flat_map(each => each)

    number = checkpoints.number_at(bytes[0].offset)
    lineup = @suspects(found, checkpoints, number, bytes[0].offset, last_offset(bytes))
    found.push(Damage.of_guard(checkpoints.at, checkpoints.span(number), bytes, lineup))
  }
}

// The same, with a report for each of the record's bad tags among them, in order.
internal fn Scene.add_tagged_damage(
  self,
  edit found: List<Damage>,
  checkpoints: Checkpoints,
  changed: [ChangedByte],
  bad_tags: [Span],
) {
  claim reported_bytes(found) == reported_bytes(old found) + changed
  claim every damage in found {
    (old found).has(damage) or not damage.bytes.is_empty() or damage.bad_tag is not none
  }

  claim every damage in found { (old found).has(damage) or damage.is_brief() }

  var rest = changed
  for in_record in bad_tags {
    invariant reported_bytes(found) + rest == reported_bytes(old found) + changed

    tag = Span { ..in_record, offset: checkpoints.at + in_record.offset }
    before = rest.partition_point(byte => byte.offset < tag.offset)
    @add_damage(edit found, checkpoints, rest[..before])
    rest = rest[before..]
    lineup = @suspects_of_tag(found, checkpoints, tag)
    found.push(
      Damage.of_bad_tag(checkpoints.at, tag, read_tag(@memory, tag.offset, tag.size), lineup)
    )
  }

  @add_damage(edit found, checkpoints, rest)
}

// The suspects of a checkpoint, given the offsets of its first and last changed bytes in the
// memory. `found` has the scan's reports so far.
fn Scene.suspects(
  self,
  found: [Damage],
  checkpoints: Checkpoints,
  number: Int,
  first: Int,
  last: Int,
) -> Lineup {
  start = checkpoints.span(number).offset
  previous_end = checkpoints.end_before(number)

  // Damage that leaves one guard by its last byte and enters the next by its first is probably one
  // long overrun, which began further back.
  var lineup = Lineup.new()
  if found.last() is some(earlier)
      and previous_end == earlier.guard.end()
      and (earlier.bad_tag is not none or last_offset(earlier.bytes) == earlier.guard.end() - 1)
      and first == start {
    lineup.add(earlier.suspects[0])
  }

  @add_nearby(edit lineup, checkpoints.at, Search {
    low: previous_end,
    high: last,
    guard_start: start,
  })

  lineup
}

// Unlike a guard, a tag may have no field right before it. Then it either follows a guard, whose
// suspects it takes, or begins its record, and its own union is named.
fn Scene.suspects_of_tag(self, found: [Damage], checkpoints: Checkpoints, tag: Span) -> Lineup {
  number = checkpoints.number_at(tag.offset)
  var lineup = @suspects(found, checkpoints, number, tag.offset, tag.end() - 1)
  if not lineup.suspects.is_empty() { return lineup }
  if number > 0 {
    @add_nearby(edit lineup, checkpoints.at, Search {
      low: checkpoints.end_before(number - 1),
      high: tag.offset,
      guard_start: checkpoints.span(number - 1).offset,
    })
  } else {
    path = paths.of_instance(@tree, @geometry, @tree.leading_tagged_union(), offset: 0)
    lineup.add(Suspect { record_at: checkpoints.at, path })
  }

  lineup
}

fn last_offset(bytes: [ChangedByte]) -> Int { bytes[bytes.size - 1].offset }

// One more than a report names is enough to tell whether there are others.
type Finalists = Shortlist<max_suspects + 1>

// An array is a candidate if it ends from `low` to `high`, and a scalar if it ends at
// `guard_start`. Those are offsets in the memory.
data Search {
  low: Int,
  high: Int,
  guard_start: Int,
  // Inside a union whose tag is bad, the other tags mean nothing.
  is_past_bad_tag: Bool = false,
}

// Adds the fields that could have reached a guard of the record at `at` without crossing another.
// First come the arrays that it follows, then those further back, and last any scalar that it
// follows.
fn Scene.add_nearby(self, edit lineup: Lineup, at: Int, search: Search) {
  var found = Finalists.new(), start = at
  while start >= @first_at and start + @record_size >= search.low {
    @collect(edit found, search, root, start)

    // Further back there are only more instances of the same arrays.
    if start < search.guard_start and found.array_count() == @array_count { break }
    start -= @record_size
  }

  for candidate in found.candidates() { lineup.add(@suspect(candidate)) }
}

fn Scene.suspect(self, candidate: Candidate) -> Suspect {
  last = candidate.end - 1
  offset = (last - @first_at) % @record_size
  path = paths.of_instance(@tree, @geometry, candidate.node, offset)
  Suspect { record_at: last - offset, path }
}

// Looks at the instance of a node that starts at `start`, and at what's in it. Most nodes are
// scalars or arrays of them, and being inline saves a call for each of those.
// allow(may-not-terminate): Each call goes down the tree.
inline fn Scene.collect(self, edit found: Finalists, search: Search, id: Int, start: Int) {
  claim never allocates

  node = @tree.nodes[id]
  end = start + @geometry.extents[id].size
  if end < search.low or start >= search.high { return }

  reach = min(end, search.high)
  tier: Tier = if reach < search.guard_start { :earlier_array } else { :adjacent_array }
  candidate = Candidate { tier, score: @scores[id], end: reach, node: id }
  match node.kind {
    :scalar(_) => if end == search.guard_start {
      found.offer(Candidate { ..candidate, tier: :adjacent_scalar })
    }
    :array(count) => {
      if end <= search.high { found.offer(candidate) }
      if @tree.nodes[node.children[0]].kind is not :scalar(_) {
        @collect_elements(edit found, search, id, start, count)
      }
    }
    // A group has the highest score that's inside it, so nothing there is likelier than it is.
    :group(_) if not found.has_room_for(candidate) => {}
    :group(_) if node.tag_size > 0 => @collect_tag_and_member(edit found, search, id, start)
    :group(_) => @collect_fields(edit found, search, id, start)
  }
}

fn Scene.collect_elements(
  self,
  edit found: Finalists,
  search: Search,
  id: Int,
  start: Int,
  count: Int,
) {
  node = @tree.nodes[id]

  // The nearest instance of anything is in the last element that was reached, or the one before.
  // But a member may only be active in an earlier one.
  stride = @geometry.extents[id].size / count
  last = min((search.high - start) / stride, count - 1)
  first = if node.holds_tags { (search.low - start) / stride - 1 } else { last - 1 }
  for index in reverse max(first, 0)..last + 1 {
    @collect(edit found, search, node.children[0], start + index * stride)
  }
}

fn Scene.collect_tag_and_member(self, edit found: Finalists, search: Search, id: Int, start: Int) {
  node = @tree.nodes[id]
  [tag, union] = node.children else panic("a tagged union has a tag and members")
  @collect(edit found, search, tag, start)
  members_start = start + @geometry.extents[union].offset
  number = read_tag(@memory, start, node.tag_size)
  if not search.is_past_bad_tag and @tree.numbering(id).position_of(number) is some(position) {
    @collect(edit found, search, @tree.nodes[union].children[position], members_start)
  } else {
    @collect(edit found, Search { ..search, is_past_bad_tag: true }, union, members_start)
  }
}

fn Scene.collect_fields(self, edit found: Finalists, search: Search, id: Int, start: Int) {
  node = @tree.nodes[id]
  (low, high) = (search.low - start, search.high - start)

  // A record's fields are in order, so only those in reach are looked at. A union's all start at 0.
  first = if node.kind is :group(:union) {
    0
  } else {
    node.children.partition_point(child => @geometry.extents[child].end() < low)
  }

  for child in node.children[first..] {
    extent = @geometry.extents[child]
    if extent.offset >= high { break }
    if extent.end() >= low { @collect(edit found, search, child, start + extent.offset) }
  }
}
