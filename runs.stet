// Divides bytes that hold tagged unions into runs, each of which is a guard, a tag or data. Which
// runs there are depends on what the tags hold.

// A byte is `overlaid` if some member uses it, and its union's tag names none.
pub type Role = guard | tag | field | overlaid

pub data Run {
  start: Int,
  end: Int,
  role: Role,
  // Where a tag or a field starts in the plain layout.
  in_plain: Int,
  // How many members a tag can name.
  member_count: Int = 0,
}

// Some bytes of a record, as segments that lie end to end. `plain_size` is their room in the plain
// layout.
pub type Region { pub readonly size: Int, pub readonly plain_size: Int, segments: List<Segment> }

pub data Segment { offset: Int, size: Int, in_plain: Int = 0, content: Content }

// The elements of an array share one Choice.
pub type Content = guard | field | overlaid | union(Frozen<Choice>)

// A tagged union. Its regions are what may follow the tag, and `unknown` is for a tag that names no
// member.
pub data Choice { tag_size: Int, plain_size: Int, members: List<Region>, unknown: Region }

// Makes guards of the bytes that these segments leave.
pub fn Region.new(used: [Segment], size: Int, plain_size: Int) -> Region {
  var segments = List<Segment>(), end = 0
  for segment in used {
    if end < segment.offset {
      segments.push(Segment { offset: end, size: segment.offset - end, content: :guard })
    }

    segments.push(segment)
    end = segment.offset + segment.size
  }

  if end < size {
    segments.push(Segment { offset: end, size: size - end, content: :guard })
  }

  Region { size, plain_size, segments }
}

// The run that has the byte at `offset`. That depends only on the tags before it.
pub inline fn Region.run_at(self, bytes: [u8], offset: Int) -> Run {
  var segments: [Segment] = @segments, base = 0, plain_base = 0
  loop {
    segment = segments[segments.partition_point(each => each.offset <= offset - base) - 1]
    start = base + segment.offset
    in_plain = plain_base + segment.in_plain
    role: Role = match segment.content {
      :guard => :guard
      :field => :field
      :overlaid => :overlaid
      :union(choice) => {
        end = start + choice.tag_size
        if offset < end {
          return Run { start, end, role: :tag, in_plain, member_count: choice.members.size }
        }

        number = read_tag(bytes, start, choice.tag_size)
        segments = if number < choice.members.size {
          choice.members[number].segments[..]
        } else {
          choice.unknown.segments[..]
        }

        base = end
        plain_base = in_plain
        continue
      }
    }

    return Run { start, end: start + segment.size, role, in_plain }
  }
}

pub inline fn read_tag(bytes: [u8], offset: Int, size: Int) -> Int {
  match size {
    1 => Int(bytes[offset])
    2 => Int(bytes.load_le16(offset))
    else => Int(bytes.load_le32(offset))
  }
}

// Whether it's a tag that names no member.
pub inline fn Run.is_bad_tag(self, bytes: [u8]) -> Bool {
  @role is :tag and read_tag(bytes, @start, @end - @start) >= @member_count
}
