// Looks back from a damaged guard for the fields that could have reached it.

import ./geometry { Geometry }
import ./paths
import ./regions { read_tag }
import ./reports { Lineup, Suspect, max_suspects }
import ./shortlist { Candidate, Shortlist, Tier }
import ./tree { TaggedUnion, Tree, root }

// What a search needs to know of a layout, and of a scan that begins with the record at `first_at`.
// `scores` has each array's risk by its node, and the highest inside each record and union.
pub data Scene {
  tree: read Tree,
  geometry: read Geometry,
  scores: [Int],
  array_count: Int,
  record_size: Int,
  memory: [u8],
  first_at: Int,
}

// One more than a report names is enough to tell whether there are others.
type Finalists = Shortlist<max_suspects + 1>

// An array is a candidate if it ends from `low` to `high`, and a scalar if it ends at
// `guard_start`. Those are offsets in the memory.
pub data Search {
  low: Int,
  high: Int,
  guard_start: Int,
  // Inside a union whose tag is bad, the other tags mean nothing.
  is_past_bad_tag: Bool = false,
}

// Adds the fields that could have reached a guard of the record at `at` without crossing another.
// First come the arrays that it follows, then those further back, and last any scalar that it
// follows.
pub fn Scene.add_nearby(self, edit lineup: Lineup, at: Int, search: Search) {
  var found = Finalists.new(), start = at
  while start >= @first_at and start + @record_size >= search.low {
    @collect(edit found, search, root, start)

    // Further back there are only more instances of the same arrays.
    if start < search.guard_start and found.array_count() == @array_count { break }
    start -= @record_size
  }

  for candidate in found.candidates() { lineup.add(@suspect(candidate)) }
}

fn Scene.suspect(self, candidate: Candidate) -> Suspect {
  last = candidate.end - 1
  offset = (last - @first_at) % @record_size
  path = paths.of_instance(@tree, @geometry, candidate.node, offset)
  Suspect { record_at: last - offset, path }
}

// Looks at the instance of a node that starts at `start`, and at what's in it. Most nodes are
// scalars or arrays of them, and being inline saves a call for each of those.
// allow(may-not-terminate): Each call goes down the tree.
inline fn Scene.collect(self, edit found: Finalists, search: Search, id: Int, start: Int) {
  claim never allocates

  node = @tree.nodes[id]
  end = start + @geometry.extents[id].size
  if end < search.low or start >= search.high { return }

  reach = min(end, search.high)
  tier: Tier = if reach < search.guard_start { :earlier_array } else { :adjacent_array }
  candidate = Candidate { tier, score: @scores[id], end: reach, node: id }
  match node.kind {
    :scalar(_) => if end == search.guard_start {
      found.offer(Candidate { ..candidate, tier: :adjacent_scalar })
    }
    :array(count) => {
      if end <= search.high { found.offer(candidate) }
      if @tree.nodes[node.children[0]].kind is not :scalar(_) {
        @collect_elements(edit found, search, id, start, count)
      }
    }
    // A record or a union has the highest score that's inside it, so nothing there is likelier.
    _ if not found.has_room_for(candidate) => {}
    :tagged(union) => @collect_tag_and_member(edit found, search, union, start)
    :group(_) => @collect_fields(edit found, search, id, start)
  }
}

fn Scene.collect_elements(
  self,
  edit found: Finalists,
  search: Search,
  id: Int,
  start: Int,
  count: Int,
) {
  node = @tree.nodes[id]

  // The nearest instance of anything is in the last element that was reached, or the one before.
  // But a member may only be active in an earlier one.
  stride = @geometry.extents[id].size / count
  last = min((search.high - start) / stride, count - 1)
  first = if node.holds_tags { (search.low - start) / stride - 1 } else { last - 1 }
  for index in reverse max(first, 0)..last + 1 {
    @collect(edit found, search, node.children[0], start + index * stride)
  }
}

fn Scene.collect_tag_and_member(
  self,
  edit found: Finalists,
  search: Search,
  union: TaggedUnion,
  start: Int,
) {
  @collect(edit found, search, union.tag, start)
  body_start = start + @geometry.extents[union.body].offset
  number = read_tag(@memory, start, union.numbering.tag_size)
  if not search.is_past_bad_tag and union.numbering.position_of(number) is some(position) {
    @collect(edit found, search, @tree.members(union)[position], body_start)
  } else {
    @collect(edit found, Search { ..search, is_past_bad_tag: true }, union.body, body_start)
  }
}

fn Scene.collect_fields(self, edit found: Finalists, search: Search, id: Int, start: Int) {
  node = @tree.nodes[id]
  (low, high) = (search.low - start, search.high - start)

  // A record's fields are in order, so only those in reach are looked at. A union's all start at 0.
  first = if node.kind is :group(:union) {
    0
  } else {
    node.children.partition_point(child => @geometry.extents[child].end() < low)
  }

  for child in node.children[first..] {
    extent = @geometry.extents[child]
    if extent.offset >= high { break }
    if extent.end() >= low { @collect(edit found, search, child, start + extent.offset) }
  }
}
