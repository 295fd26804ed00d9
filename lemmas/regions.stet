// The terms and lemmas that only the proofs about regions use.

part of regions

// The role of the byte at `index`, if the region begins at `base`. It's a field if it's outside.
spec fn Region.role_from(self, bytes: [u8], base: Int, index: Int) -> Role {
  decreases @size

  segment = @segments.first_where(each => each.has(index - base)) else return :field
  :union(choice) = segment.content else return segment.role()
  start = base + segment.offset
  number = number_at(bytes, start, choice.tag_size())
  if index >= start + choice.tag_size() {
    choice.region_for(number).role_from(bytes, start + choice.tag_size(), index)
  } else if choice.numbering.position_of(number) is not none {
    :tag
  } else {
    :bad_tag
  }
}

spec fn Segment.has(self, offset: Int) -> Bool { @offset <= offset < @end() }

spec fn Segment.role(self) -> Role {
  match @content {
    :guard => :guard
    :overlaid => :overlaid
    else => :field
  }
}

spec fn Choice.region_for(self, number: Int) -> Region {
  position = @numbering.position_of(number) else return @unknown
  @members.get(position) else @unknown
}

// A segment decides the roles of all of its bytes.
proof fn segment_has_roles(region: Region, bytes: [u8], base: Int, position: Int) {
  require 0 <= position < region.segments.size

  spec segment = region.segments[position]
  spec start = base + segment.offset
  claim every index in start..start + segment.size {
    region.role_from(bytes, base, index)
      == if segment.content is :union(choice) {
        number = number_at(bytes, start, choice.tag_size())
        if index >= start + choice.tag_size() {
          choice.region_for(number).role_from(bytes, start + choice.tag_size(), index)
        } else if choice.numbering.position_of(number) is not none {
          :tag
        } else {
          :bad_tag
        }
      } else {
        segment.role()
      }
  }
}

proof fn role_is_decided(region: Region, a: [u8], b: [u8], base: Int, limit: Int, index: Int) {
  require every i in base..min(limit, base + region.size) {
    if region.role_from(a, base, i) is :tag | :bad_tag { a.get(i) == b.get(i) }
  }

  decreases region.size
  claim if index <= limit {
    (region.role_from(a, base, index) is :guard) == (region.role_from(b, base, index) is :guard)
  }

  claim if limit >= base + region.size {
    region.role_from(a, base, index) == region.role_from(b, base, index)
  }

  if region.segments.find_where(each => each.has(index - base)) is some(position) {
    spec segment = region.segments[position]
    segment_has_roles(region, a, base, position)
    if segment.content is :union(choice) {
      spec start = base + segment.offset
      spec end = start + choice.tag_size()
      if end <= limit {
        prove every i in start..end { a.get(i) == b.get(i) }
        role_is_decided(
          choice.region_for(number_at(a, start, choice.tag_size())),
          a,
          b,
          end,
          limit,
          index,
        )
      }
    }
  }
}

// The tag that has the byte at `index`, if the region begins at `base`.
spec fn Region.tag_from(self, bytes: [u8], base: Int, index: Int) -> Tag? {
  decreases @size
  claim if result is some(tag) { base <= tag.start <= index < tag.end <= base + @size }

  segment = @segments.first_where(each => each.has(index - base)) else return none
  :union(choice) = segment.content else return none
  start = base + segment.offset
  end = start + choice.tag_size()
  if index < end {
    return Tag { start, end, first_number: choice.numbering.numbers[0] }
  }

  choice.region_for(number_at(bytes, start, choice.tag_size())).tag_from(bytes, end, index)
}

proof fn segment_has_tags(region: Region, bytes: [u8], base: Int, position: Int) {
  require 0 <= position < region.segments.size

  spec segment = region.segments[position]
  spec start = base + segment.offset
  claim every index in start..start + segment.size {
    region.tag_from(bytes, base, index)
      == if segment.content is :union(choice) {
        end = start + choice.tag_size()
        if index < end {
          Tag { start, end, first_number: choice.numbering.numbers[0] }
        } else {
          choice.region_for(number_at(bytes, start, choice.tag_size())).tag_from(bytes, end, index)
        }
      } else {
        none
      }
  }
}

proof fn tag_from_has_role(region: Region, bytes: [u8], base: Int, index: Int) {
  spec role = region.role_from(bytes, base, index)

  decreases region.size

  claim match region.tag_from(bytes, base, index) {
    some(tag) => role is :tag or (role is :bad_tag and not tag.names_first_member(bytes))
    none => role is not :tag | :bad_tag
  }

  if region.segments.find_where(each => each.has(index - base)) is some(position) {
    spec segment = region.segments[position]
    if segment.content is :union(choice) {
      spec start = base + segment.offset
      spec inner = choice.region_for(number_at(bytes, start, choice.tag_size()))
      tag_from_has_role(inner, bytes, start + choice.tag_size(), index)
    }
  }
}

proof fn tag_is_decided(region: Region, a: [u8], b: [u8], base: Int, index: Int) {
  spec tag = region.tag_from(a, base, index)

  require every i in base..(tag?.start else index) {
    region.tag_from(a, base, i) is none or a.get(i) == b.get(i)
  }

  decreases region.size

  claim region.tag_from(b, base, index) == tag
  claim if tag is none {
    region.role_from(b, base, index) == region.role_from(a, base, index)
  }

  if region.segments.find_where(each => each.has(index - base)) is some(position) {
    spec segment = region.segments[position]
    segment_has_tags(region, a, base, position)
    if segment.content is :union(choice) {
      spec start = base + segment.offset
      spec end = start + choice.tag_size()
      if end <= index {
        prove every i in start..end { a.get(i) == b.get(i) }
        tag_is_decided(choice.region_for(number_at(a, start, choice.tag_size())), a, b, end, index)
      }
    }
  }
}

// Whether the region starts with a tagged union, whose tag names its member at `position`.
pub spec fn Region.names_member(self, bytes: [u8], position: Int) -> Bool {
  @segments[0].content is :union(choice)
    and choice.numbering.numbers.get(position) == number_at(bytes, 0, choice.tag_size())
}

pub spec fn Region.first_tag_end(self) -> Int {
  if @segments[0].content is :union(choice) { choice.tag_size() } else { 0 }
}

pub proof fn named_member_is_sound(region: Region, bytes: [u8], position: Int) {
  require region.names_member(bytes, position)
  claim every i in 0..region.first_tag_end() { region.role(bytes, i) is :tag }

  segment_has_roles(region, bytes, 0, 0)
}
