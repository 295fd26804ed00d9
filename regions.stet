// A Region maps bytes that hold tagged unions. It divides them into runs, each of which is a guard,
// a tag or data. Which runs there are depends on what the tags hold.

part lemmas/regions

import ./numbering { Numbering, TagSize, fits_tag }
import ./tree { max_size }

// A `bad_tag` names no member, and then the bytes that any member uses are `overlaid`.
pub type Role = guard | tag | bad_tag | field | overlaid

// `in_plain` is where a tag or a field starts in the plain layout. A tag's `first_number` is that
// of its union's first member.
pub data Run { start: Int, end: Int, role: Role, in_plain: Int, first_number: Int = 0 }

// Some bytes of a record, as segments that lie end to end. `plain_size` is their room in the plain
// layout.
pub type Region { pub readonly size: Int, pub readonly plain_size: Int, segments: List<Segment> }
  claim 0 < @size <= max_size, 0 < @plain_size <= max_size, fill(@segments, @size)
  claim every segment in @segments { segment.fits(@plain_size) }

// Whether the segments are in order, and each of `size` bytes is in just one.
spec fn fill(segments: [Segment], size: Int) -> Bool {
  every i in 0..segments.size {
    segments[i].size > 0
      and segments[i].offset == (if i == 0 { 0 } else { segments[i - 1].end() })
      and segments[i].end() <= size
      and every j in 0..i { segments[j].end() <= segments[i].offset }
  } and size == if segments.last() is some(last) { last.end() } else { 0 }
}

pub data Segment { offset: Size, size: Size, in_plain: Size = 0, content: Content }

spec fn Segment.end(self) -> Int { @offset + @size }

// Whether it has the size of what it holds, and that's within the plain layout.
inline fn Segment.fits(self, plain_size: Size) -> Bool {
  0 <= @in_plain <= plain_size and match @content {
    :guard | :overlaid => true
    :field => @size <= plain_size - @in_plain
    :union(choice) => @size == choice.tag_size() + choice.unknown.size
      and choice.unknown.plain_size <= plain_size - @in_plain
  }
}

// The elements of an array share one Choice.
pub type Content = guard | field | overlaid | union(Frozen<Choice>)

// A tagged union. Its regions are what may follow the tag, and `unknown` is for a bad tag.
pub data Choice { numbering: Frozen<Numbering>, members: List<Region>, unknown: Region }
  where numbering.tag_size <= unknown.plain_size
    and 0 < members.size == numbering.numbers.size
    and members.all(each => each.size == unknown.size and each.plain_size == unknown.plain_size)

inline fn Choice.tag_size(self) -> TagSize { @numbering.tag_size }

// Makes guards of the bytes that these segments leave.
pub fn Region.new(used: [Segment], size: Size, plain_size: Size) -> Region {
  require size > 0, plain_size > 0
  claim result.size == size, result.plain_size == plain_size

  var segments = List<Segment>(), end = 0
  for segment in used {
    invariant 0 <= end <= size,
      fill(segments, end),
      every done in segments { done.fits(plain_size) }

    is_next = end <= segment.offset <= size and 0 < segment.size <= size - segment.offset
    if not is_next or not segment.fits(plain_size) { panic("a segment is out of place") }
    if end < segment.offset {
      segments.push(Segment { offset: end, size: segment.offset - end, content: :guard })
    }

    segments.push(segment)
    end = segment.offset + segment.size
  }

  if end < size {
    segments.push(Segment { offset: end, size: size - end, content: :guard })
  }

  Region { size, plain_size, segments }
}

// How many members the tagged union at the region's start has, or 0 if there's none there.
pub fn Region.member_count(self) -> Int {
  if @segments[0].content is :union(choice) { choice.members.size } else { 0 }
}

// Puts a member's number in that union's tag, and returns where the tag ends.
internal inline fn Region.name_member(self, edit bytes: [u8], position: Int) -> Int {
  proved require 0 <= position < @member_count(), bytes.size == @size
  claim @names_member(bytes, position), result == @first_tag_end()

  :union(choice) = @segments[0].content else panic("the region has members")
  write_tag(edit bytes, 0, choice.tag_size(), choice.numbering.numbers[position])
  choice.tag_size()
}

// What the byte at `offset` is, by the tags in `bytes`.
pub spec fn Region.role(self, bytes: [u8], offset: Int) -> Role {
  opaque

  claim if result is not :field { 0 <= offset < @size }

  @role_from(bytes, 0, offset)
}

// Where a tag lies, and the number of its union's first member.
pub spec data Tag { start: Int, end: Int, first_number: Int }

// The tag that has the byte at `offset`, by the tags in `bytes`.
pub spec fn Region.tag_at(self, bytes: [u8], offset: Int) -> Tag? {
  opaque

  claim if result is some(tag) { 0 <= tag.start <= offset < tag.end <= @size }

  @tag_from(bytes, 0, offset)
}

pub spec fn Tag.names_first_member(self, bytes: [u8]) -> Bool {
  size = @end - @start
  size is 1 | 2 | 4 and number_at(bytes, @start, size) == @first_number
}

// A byte is in a tag just if its role says so, and a tag that names its first member isn't bad.
pub proof fn tag_has_role(region: Region, bytes: [u8], offset: Int) {
  claim match region.tag_at(bytes, offset) {
    some(tag) => region.role(bytes, offset) is :tag
      or (region.role(bytes, offset) is :bad_tag and not tag.names_first_member(bytes))
    none => region.role(bytes, offset) is not :tag | :bad_tag
  }

  tag_from_has_role(region, bytes, 0, offset)
}

// Only the tags before a tag decide that it's there, and only those before any other byte decide
// its role.
pub proof fn earlier_tags_decide(region: Region, a: [u8], b: [u8], offset: Int) {
  spec tag = region.tag_at(a, offset)

  require every i in 0..(tag?.start else offset) {
    region.tag_at(a, i) is none or a.get(i) == b.get(i)
  }

  claim region.tag_at(b, offset) == tag
  claim if tag is none { region.role(b, offset) == region.role(a, offset) }

  tag_is_decided(region, a, b, 0, offset)
}

// Only tags decide the roles, and only those before a byte decide whether it's a guard.
pub proof fn tags_decide(region: Region, a: [u8], b: [u8], limit: Int) {
  require every i in 0..limit {
    if region.role(a, i) is :tag | :bad_tag { a.get(i) == b.get(i) }
  }

  claim every i in 0..=limit {
    (region.role(a, i) is :guard) == (region.role(b, i) is :guard)
  }

  claim if limit >= region.size {
    every i: Int { region.role(a, i) == region.role(b, i) }
  }

  prove every i: Int {
    (if i <= limit {
      (region.role(a, i) is :guard) == (region.role(b, i) is :guard)
    }) and if limit >= region.size { region.role(a, i) == region.role(b, i) }
  } by {
    role_is_decided(region, a, b, 0, limit, i)
  }
}

// The segments that the last search found, by their depth. They only make the next one faster.
pub data Hints { indexes: [Int; 4] = [0; 4] }

// The run that has the byte at `offset`.
internal inline fn Region.run_at(self, bytes: [u8], offset: Int, edit hints: Hints) -> Run {
  proved require 0 <= offset < @size <= bytes.size
  claim 0 <= result.start <= offset < result.end <= @size, 0 <= result.in_plain <= @plain_size
  claim if result.role is :tag | :bad_tag | :field {
    result.in_plain + (result.end - result.start) <= @plain_size
  }

  claim if result.role is :tag | :bad_tag {
    size = result.end - result.start
    size is 1 | 2 | 4 and fits_tag(result.first_number, size)
  }

  claim every i in result.start..result.end { @role(bytes, i) == result.role }
  claim every i in result.start..result.end {
    @tag_at(bytes, i)
      == if result.role is :tag | :bad_tag {
        Tag { start: result.start, end: result.end, first_number: result.first_number }
      } else {
        none
      }
  }

  claim never panics

  var region: read Region = self, base = 0, plain_base = 0, depth = 0
  loop {
    invariant 0 <= base <= offset < base + region.size <= @size, 0 <= depth < 4
    invariant 0 <= plain_base, plain_base + region.plain_size <= @plain_size
    invariant every i in base..base + region.size {
      @role(bytes, i) == region.role_from(bytes, base, i)
    }

    invariant every i in base..base + region.size {
      @tag_at(bytes, i) == region.tag_from(bytes, base, i)
    }

    decreases region.size

    index = region.find(offset - base, hints.indexes[depth])
    hints.indexes[depth] = index
    proof segment_has_roles(region, bytes, base, index)
    proof segment_has_tags(region, bytes, base, index)
    segment = region.segments[index]
    start = base + segment.offset
    in_plain = plain_base + segment.in_plain
    role: Role = match segment.content {
      :guard => :guard
      :field => :field
      :overlaid => :overlaid
      :union(choice) => {
        number = read_tag(bytes, start, choice.tag_size())

        // This is past the last member if the tag is bad. An optional would slow every walk.
        position = choice.numbering.position_of(number) else choice.members.size
        end = start + choice.tag_size()
        if offset < end {
          return Run {
            start,
            end,
            role: if position < choice.members.size { :tag } else { :bad_tag },
            in_plain,
            first_number: choice.numbering.numbers[0],
          }
        }

        region = choice.members.get(position) else choice.unknown
        (base, plain_base, depth) = (end, in_plain, (depth + 1) & 3)
        continue
      }
    }

    return Run { start, end: start + segment.size, role, in_plain }
  }
}

// The index of the segment that has the byte at `offset`. A walk usually wants the one that it had
// last, or a neighbor, or else has just entered the region at one end.
inline fn Region.find(self, offset: Int, hint: Int) -> Int {
  proved require 0 <= offset < @size
  claim 0 <= result < @segments.size, @segments[result].offset <= offset < @segments[result].end()

  if @segments.get(hint) is some(last) {
    if last.offset <= offset < last.offset + last.size { return hint }
    if offset == last.offset + last.size { return hint + 1 }
    if offset == last.offset - 1 { return hint - 1 }
  }

  if offset == 0 { return 0 }
  if offset == @size - 1 { return @segments.size - 1 }
  @segments.partition_point(each => each.offset + each.size <= offset)
}

// The little-endian number in `size` bytes.
spec fn number_at(bytes: [u8], offset: Int, size: TagSize) -> Int {
  low = byte_at(bytes, offset)
  if size == 1 { return low }
  pair = low + 0x100 * byte_at(bytes, offset + 1)
  if size == 2 { return pair }
  pair + 0x1_0000 * byte_at(bytes, offset + 2) + 0x100_0000 * byte_at(bytes, offset + 3)
}

spec fn byte_at(bytes: [u8], offset: Int) -> Int { Int(bytes.get(offset) else 0) }

pub inline fn read_tag(bytes: [u8], offset: Int, size: TagSize) -> Size {
  claim result == number_at(bytes, offset, size)

  match size {
    1 => Int(bytes[offset])
    2 => Int(bytes.load_le16(offset))
    else => Int(bytes.load_le32(offset))
  }
}

pub inline fn write_tag(edit bytes: [u8], offset: Int, size: TagSize, number: Int) {
  claim number_at(bytes, offset, size) == number
  claim every i in 0..bytes.size { offset <= i < offset + size or bytes[i] == (old bytes)[i] }

  match size {
    1 => bytes[offset] = u8(number)
    2 => bytes.store_le16(offset, u16(number))
    else => bytes.store_le32(offset, u32(number))
  }
}
