// Groups changed bytes by their guard, and guesses which fields overran into it.

import ./geometry { Geometry }
import ./patterns { ChangedByte }
import ./spans { Span }
import ./tree { Tree, join_path, root }

// One damaged guard. All of its offsets are from the start of the memory.
pub data Damage {
  record_at: Int,
  guard: Span,
  bytes: List<ChangedByte>,
  // The likeliest comes first, and there's always at least one.
  suspects: List<Suspect>,
}

pub spec fn reported_bytes(report: [Damage]) -> [ChangedByte] {
  report.flat_map(damage => damage.bytes)
}

// A field such as "items[2].name". It may be in an earlier record than the guard.
pub data Suspect { record_at: Int, path: Text }

Suspect is Shown {
  fn text(self) -> Text {
    "{if @path.is_empty() { "" } else { "{@path} in " }}the record at {@record_at}"
  }
}

Damage is Shown {
  fn text(self) -> Text {
    offsets = @bytes.map(byte => "{byte.offset}").join(", ")
    names = @suspects.map(suspect => "{suspect}")
    "the guard changed at {offsets}, probably by an overrun of {names.join(", or ")}"
  }
}

// What blame needs to know of a layout. `scores` has each array's risk, by its node.
pub data Scene {
  tree: read Tree,
  geometry: read Geometry,
  guards: [Span],
  scores: read Map<Int, Int>,
  record_size: Int,
}

// Adds the damage of the record at `at` to that of the earlier records in a scan.
pub fn Scene.add_damage(
  self,
  edit found: List<Damage>,
  changed: [ChangedByte],
  at: Int,
  is_first_record: Bool,
) {
  claim reported_bytes(found) == reported_bytes(old found) + changed
  claim every damage in found { (old found).has(damage) or not damage.bytes.is_empty() }

  by_guard = changed.chunks_by(byte => @guard_number(byte.offset - at))
  for index, bytes in by_guard {
    invariant reported_bytes(found)
      == reported_bytes(old found) + by_guard[..index].flat_map(each => each)

    number = @guard_number(bytes[0].offset - at)
    guard = Span { offset: at + @guards[number].offset, size: @guards[number].size }

    // Where the guard before this one ends, from this record's start. It's none if that isn't
    // scanned.
    previous_end: Int? = if number > 0 {
      @guards[number - 1].end()
    } else if is_first_record {
      none
    } else {
      @guards[@guards.size - 1].end() - @record_size
    }

    // Damage that leaves one guard by its last byte and enters the next by its first is probably
    // one long overrun, which began further back.
    var suspects = List<Suspect>()
    if found.last() is some(earlier)
        and previous_end == earlier.guard.end() - at
        and last_offset(earlier.bytes) == earlier.guard.end() - 1
        and bytes[0].offset == guard.offset {
      suspects.push(earlier.suspects[0])
    }

    for nearby in @nearby_fields(@guards[number], previous_end, last_offset(bytes) - at) {
      suspects.push(Suspect { record_at: at + nearby.record_shift, path: nearby.path })
    }

    found.push(Damage { record_at: at, guard, bytes: copy bytes, suspects })
  }
}

fn Scene.guard_number(self, offset: Int) -> Int {
  @guards.partition_point(guard => guard.end() <= offset)
}

fn last_offset(bytes: [ChangedByte]) -> Int { bytes[bytes.size - 1].offset }

// An instance of a node. Its end, and the start of its own record, are from the damaged record's
// start.
data Candidate { node: Int, path: Text, end: Int, record_shift: Int }

// An array is a candidate if it ends from `low` to `high`, and a scalar if it ends at
// `guard_start`.
data Search { low: Int, high: Int, guard_start: Int, record_shift: Int = 0 }

// The fields that could have reached a guard without crossing another. First come the arrays that
// it follows, then those further back, and last any scalar that it follows.
fn Scene.nearby_fields(
  self,
  guard: Span,
  previous_end: Int?,
  last_changed: Int,
) -> List<Candidate> {
  var found = List<Candidate>()
  search = Search { low: previous_end else 1, high: last_changed, guard_start: guard.offset }
  @collect(edit found, search, root, 0, "")
  if search.low <= 0 {
    @collect(edit found, Search { ..search, record_shift: -@record_size }, root, -@record_size, "")
  }

  found.sort_by(candidate => match @scores.get(candidate.node) {
    some(score) => (Int(candidate.end < guard.offset), -score, -candidate.end)
    none => (2, 0, 0)
  })

  // Of an array's many instances, only the nearest is named.
  var seen = Set<Int>()
  found.retain(candidate => seen.add(candidate.node))
  found
}

// Looks in the instance of a node that starts at `start`.
// allow(may-not-terminate): Each call goes one level down the tree.
fn Scene.collect(
  self,
  edit found: List<Candidate>,
  search: Search,
  id: Int,
  start: Int,
  path: Str,
) {
  node = @tree.nodes[id]
  size = @geometry.extents[id].size
  end = start + size
  candidate = Candidate { node: id, path, end, record_shift: search.record_shift }
  match node.kind {
    :scalar(_) => if end == search.guard_start { found.push(candidate) }
    :array(count) => {
      if search.low <= end <= search.high { found.push(candidate) }
      element = node.children[0]
      if @tree.nodes[element].kind is :scalar(_) { return }

      // The nearest instance of anything is in the last element that was reached, or the one
      // before.
      stride = size / count
      last = min((search.high - start) / stride, count - 1)
      for index in max(last - 1, 0)..=last {
        @collect(edit found, search, element, start + index * stride, "{path}[{index}]")
      }
    }
    :group(_) => for child in node.children {
      extent = @geometry.extents[child]
      child_start = start + extent.offset
      if child_start <= search.high and child_start + extent.size >= search.low {
        @collect(edit found, search, child, child_start, join_path(path, @tree.nodes[child].name))
      }
    }
  }
}
