// Groups changed bytes by their guard, and guesses which fields overran into it.

import ./geometry { Geometry }
import ./patterns { ChangedByte }
import ./runs { Region, read_tag }
import ./spans { Span }
import ./tagged
import ./tree { Tree, join_path, root }

// One damaged guard, or a tag that names no member. All of its offsets are from the start of the
// memory.
pub data Damage {
  record_at: Int,
  guard: Span,
  bytes: List<ChangedByte>,
  // The likeliest comes first, and there's always at least one.
  suspects: List<Suspect>,
  // The number that the tag holds, if this is one. Then `guard` is where the tag lies, and `bytes`
  // is empty, since there's no telling what it should hold.
  bad_tag: Int? = none,
}

pub spec fn Damage.is_brief(self) -> Bool { @suspects.size <= 8 }

pub spec fn reported_bytes(report: [Damage]) -> [ChangedByte] {
  report.flat_map(damage => damage.bytes)
}

// A field such as "items[2].name". It may be in an earlier record than the guard.
pub data Suspect { record_at: Int, path: Text }

Suspect is Shown {
  fn text(self) -> Text {
    "{if @path.is_empty() { "" } else { "{@path} in " }}the record at {@record_at}"
  }
}

Damage is Shown {
  fn text(self) -> Text {
    offsets = @bytes.map(byte => "{byte.offset}").join(", ")
    names = @suspects.map(suspect => "{suspect}")
    what = match @bad_tag {
      some(number) => "the tag at {@guard.offset} changed to {number}, which names no member"
      none => "the guard changed at {offsets}"
    }

    "{what}, probably by an overrun of {names.join(", or ")}"
  }
}

// What blame needs to know of a layout, and of a scan that begins with the record at `first_at`.
// `scores` has each array's risk, by its node.
pub data Scene {
  tree: read Tree,
  geometry: read Geometry,
  guards: [Span],
  scores: read Map<Int, Int>,
  record_size: Int,
  region: read Region?,
  memory: [u8],
  first_at: Int,
}

// Adds the damage of the record at `at` to that of the earlier records in a scan.
pub fn Scene.add_damage(self, edit found: List<Damage>, changed: [ChangedByte], at: Int) {
  claim reported_bytes(found) == reported_bytes(old found) + changed
  claim every damage in found { (old found).has(damage) or not damage.bytes.is_empty() }

  by_guard = changed.chunks_by(byte => @guard_number(byte.offset - at))
  for index, bytes in by_guard {
    invariant reported_bytes(found)
      == reported_bytes(old found) + by_guard[..index].flat_map(each => each)

    number = @guard_number(bytes[0].offset - at)
    guard = Span { offset: at + @guards[number].offset, size: @guards[number].size }
    suspects = @suspects(found, at, number, bytes[0].offset, last_offset(bytes))
    found.push(Damage { record_at: at, guard, bytes: copy bytes, suspects })
  }
}

// Like `add_damage`, for a record that has tagged unions. This adds its bad tags too.
internal fn Scene.add_tagged_damage(
  self,
  edit found: List<Damage>,
  region: Region,
  changed: [ChangedByte],
  at: Int,
) {
  claim reported_bytes(found) == reported_bytes(old found) + changed
  claim every damage in found {
    (old found).has(damage) or not damage.bytes.is_empty() or damage.bad_tag is not none
  }

  record = @memory[at..at + region.size]
  guards = guards_and_bad_tags(region, record)
  scene = Scene { ..self, guards }
  var rest = changed
  for tag in tagged.bad_tags(region, record) {
    invariant reported_bytes(found) + rest == reported_bytes(old found) + changed

    before = rest.partition_point(byte => byte.offset < at + tag.offset)
    scene.add_damage(edit found, rest[..before], at)
    rest = rest[before..]
    found.push(Damage {
      record_at: at,
      guard: Span { ..tag, offset: at + tag.offset },
      bytes: [],
      suspects: scene.suspects_of_tag(found, at, tag),
      bad_tag: read_tag(record, tag.offset, tag.size),
    })
  }

  scene.add_damage(edit found, rest, at)
}

// A bad tag is blamed like a guard whose bytes have all changed.
fn guards_and_bad_tags(region: Region, record: [u8]) -> List<Span> {
  proved require record.size == region.size

  (tagged.guards(region, record) + tagged.bad_tags(region, record)).sorted_by(span => span.offset)
}

// The suspects of a guard of the record at `at`, given the offsets of its first and last changed
// bytes in the memory.
fn Scene.suspects(
  self,
  found: [Damage],
  at: Int,
  number: Int,
  first: Int,
  last: Int,
) -> List<Suspect> {
  guard = @guards[number]
  previous_end = @previous_end(at, number)

  // Damage that leaves one guard by its last byte and enters the next by its first is probably one
  // long overrun, which began further back.
  var suspects = List<Suspect>()
  if found.last() is some(earlier)
      and previous_end == earlier.guard.end() - at
      and (earlier.bad_tag is not none or last_offset(earlier.bytes) == earlier.guard.end() - 1)
      and first == at + guard.offset {
    suspects.push(earlier.suspects[0])
  }

  suspects + @nearby_fields(at, guard.offset, previous_end, last - at)
}

// Unlike a guard, a tag may have no field right before it.
fn Scene.suspects_of_tag(self, found: [Damage], at: Int, tag: Span) -> List<Suspect> {
  number = @guard_number(tag.offset)
  suspects = @suspects(found, at, number, at + tag.offset, at + tag.end() - 1)
  if not suspects.is_empty() { return suspects }
  if number > 0 {
    return @nearby_fields(at, @guards[number - 1].offset, @previous_end(at, number - 1), tag.offset)
  }

  // This finds the tag itself, which goes by its union's path.
  @nearby_fields(at, tag.end(), tag.end(), tag.end())
}

// Where the guard before this one ends, from the start of the record at `at`. It's none if that
// isn't scanned. A record with a tagged union may have no guards just now.
fn Scene.previous_end(self, at: Int, number: Int) -> Int? {
  if number > 0 { return @guards[number - 1].end() }

  var start = at
  while start > @first_at {
    start -= @record_size
    region = @region else return start - at + @guards[@guards.size - 1].end()
    guards = guards_and_bad_tags(region, @memory[start..start + region.size])
    if guards.last() is some(last) { return start - at + last.end() }
  }

  none
}

fn Scene.guard_number(self, offset: Int) -> Int {
  @guards.partition_point(guard => guard.end() <= offset)
}

fn last_offset(bytes: [ChangedByte]) -> Int { bytes[bytes.size - 1].offset }

// An instance of a node. Its end, and the start of its own record, are from the damaged record's
// start.
data Candidate { node: Int, path: Text, end: Int, record_shift: Int }

// An array is a candidate if it ends from `low` to `high`, and a scalar if it ends at
// `guard_start`. Those are from `at`, which is the damaged record's start.
data Search {
  at: Int,
  low: Int,
  high: Int,
  guard_start: Int,
  record_shift: Int = 0,
  // Inside a union whose tag is bad, the other tags mean nothing.
  is_past_bad_tag: Bool = false,
}

// The fields that could have reached a guard without crossing another. First come the arrays that
// it follows, then those further back, and last any scalar that it follows.
fn Scene.nearby_fields(
  self,
  at: Int,
  guard_start: Int,
  previous_end: Int?,
  last_changed: Int,
) -> List<Suspect> {
  var found = List<Candidate>()
  var search = Search {
    at,
    low: previous_end else (@first_at - at + 1),
    high: last_changed,
    guard_start,
  }

  while search.low <= search.record_shift + @record_size {
    @collect(edit found, search, root, search.record_shift, "")
    search.record_shift -= @record_size
  }

  found.sort_by(candidate => match @scores.get(candidate.node) {
    some(score) => (Int(candidate.end < guard_start), -score, -candidate.end)
    none => (2, 0, 0)
  })

  // Of an array's many instances, only the nearest is named.
  var seen = Set<Int>()
  found.retain(candidate => seen.add(candidate.node))
  found.map(candidate => Suspect { record_at: at + candidate.record_shift, path: candidate.path })
}

// Looks in the instance of a node that starts at `start`.
// allow(may-not-terminate): Each call goes one level down the tree.
fn Scene.collect(
  self,
  edit found: List<Candidate>,
  search: Search,
  id: Int,
  start: Int,
  path: Str,
) {
  node = @tree.nodes[id]
  size = @geometry.extents[id].size
  end = start + size
  candidate = Candidate { node: id, path, end, record_shift: search.record_shift }
  match node.kind {
    :scalar(_) => if end == search.guard_start { found.push(candidate) }
    :array(count) => {
      if search.low <= end <= search.high { found.push(candidate) }
      element = node.children[0]
      if @tree.nodes[element].kind is :scalar(_) { return }

      // The nearest instance of anything is in the last element that was reached, or the one
      // before. But a member may only be active in an earlier one.
      stride = size / count
      last = min((search.high - start) / stride, count - 1)
      first = if node.holds_tags { (search.low - start) / stride - 1 } else { last - 1 }
      for index in max(first, 0)..=last {
        @collect(edit found, search, element, start + index * stride, "{path}[{index}]")
      }
    }
    :group(_) if node.tag_size > 0 => {
      [tag, union] = node.children else panic("a tagged union has a tag and members")
      @collect(edit found, search, tag, start, path)
      members_start = start + @geometry.extents[union].offset
      number = read_tag(@memory, search.at + start, node.tag_size)
      if not search.is_past_bad_tag and @tree.numbering(id).position_of(number) is some(position) {
        member = @tree.nodes[union].children[position]
        @collect(
          edit found,
          search,
          member,
          members_start,
          join_path(path, @tree.nodes[member].name),
        )
      } else {
        @collect(edit found, Search { ..search, is_past_bad_tag: true }, union, members_start, path)
      }
    }
    :group(_) => for child in node.children {
      extent = @geometry.extents[child]
      child_start = start + extent.offset
      if child_start <= search.high and child_start + extent.size >= search.low {
        @collect(edit found, search, child, child_start, join_path(path, @tree.nodes[child].name))
      }
    }
  }
}
