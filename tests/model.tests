// Random shapes, and a slow, plain account of how C lays them out. It calls nothing of the
// package's.
import random { Rng }
import ../shapes {
  Field, Grouping, Shape, byte, char, code_pointer, int16, int32, int64, scalar, field, record,
  union, array, tagged_union,
}

pub fn random_shape(edit rng: Rng, depth: Int = 3, with_tags: Bool = false) -> Shape {
  if depth == 0 or rng.below(8) == 0 {
    scalars = [char, char, char, byte, int16, int32, int64, code_pointer, scalar(:number, 12, 4)]
    return scalars[rng.below(scalars.size)]
  }

  if rng.below(3) == 0 or depth == 1 {
    count = 1 + rng.below(if depth == 1 { 9 } else { 3 })
    return :array(random_shape(edit rng, depth - 1, with_tags), count)
  }

  var fields = List<Field>()
  for number in 0..1 + rng.below(4) {
    inner_depth = if rng.below(2) == 0 { depth - 1 } else { rng.below(2) }
    fields.push(Field {
      name: "f{number}",
      shape: random_shape(edit rng, inner_depth, with_tags),
      min_alignment: if rng.below(12) == 0 { 1 << rng.below(6) } else { 1 },
      is_untrusted: rng.below(5) == 0,
      is_sensitive: rng.below(5) == 0,
    })
  }

  groupings = [Grouping.record, :record, :record, :record, :union, :union, :fixed, :packed]
  grouping = groupings[rng.below(groupings.size)]
  is_tagged = with_tags
    and (rng.below(3) == 0 or (grouping is :union and fields.any(each => holds_tags(each.shape))))
  if is_tagged { :tagged(1 << rng.below(3), fields) } else { :group(grouping, fields) }
}

// A shape of exactly `size` bytes that has no padding, whichever members are active.
pub fn dense_shape(edit rng: Rng, size: Int) -> Shape {
  if size < 3 { return array(char, size) }
  match rng.below(4) {
    0 => array(char, size)
    1 if size % 2 == 0 => array(dense_shape(edit rng, size / 2), 2)
    2 => tagged_union(1, ["a", "b"].map(name => field(name, dense_shape(edit rng, size - 1))))
    else => {
      first = 1 + rng.below(size - 1)
      record([
        field("a", dense_shape(edit rng, first)),
        field("b", dense_shape(edit rng, size - first)),
      ])
    }
  }
}

// Gives random numbers to some of the members of a shape's tagged unions.
pub fn with_numbers(shape: Shape, edit rng: Rng) -> Shape {
  match shape {
    :scalar(_) => shape
    :array(element, count) => :array(with_numbers(element, edit rng), count)
    :group(grouping, fields) => :group(grouping, with_numbers_inside(fields, edit rng))
    :tagged(tag_size, members) => {
      var numbered = with_numbers_inside(members, edit rng)
      loop {
        for edit member in numbered { member.number = random_number(tag_size, edit rng) }
        if first_misnumbered(tag_size, numbered) is none { return :tagged(tag_size, numbered) }
      }
    }
  }
}

fn with_numbers_inside(fields: [Field], edit rng: Rng) -> List<Field> {
  fields.map(each => Field { ..each, shape: with_numbers(each.shape, edit rng) })
}

// It may be none, or just outside what the tag holds.
pub fn random_number(tag_size: Int, edit rng: Rng) -> Int? {
  limit = 256.pow(tag_size)
  match rng.below(6) {
    0 | 1 => none
    2 | 3 => rng.below(7) - 1
    4 => limit - rng.below(3)
    else => rng.below(limit)
  }
}

// What a tag holds for each of these members.
pub fn numbers_of(members: [Field]) -> List<Int> {
  var numbers = List<Int>(), next = 0
  for member in members {
    next = member.number else next
    numbers.push(next)
    next += 1
  }

  numbers
}

pub fn first_misnumbered(tag_size: Int, members: [Field]) -> Int? {
  numbers = numbers_of(members)
  for position, number in numbers {
    if number < 0 or number >= 256.pow(tag_size) or numbers[..position].has(number) {
      return position
    }
  }

  none
}

pub fn holds_tags(shape: Shape) -> Bool {
  match shape {
    :scalar(_) => false
    :array(element, _) => holds_tags(element)
    :group(_, fields) => fields.any(each => holds_tags(each.shape))
    :tagged(_, _) => true
  }
}

// One instance of a field or an element, or the whole record, in the plain layout.
pub data Part {
  path: Text = "",
  // The path with no indexes.
  declared: Text = "",
  shape: Shape,
  offset: Int = 0,
  // The outermost plain union or fixed record that it's in, as an index of the parts.
  rigid: Int? = none,
  // The members that it's in, outermost first.
  within: List<Member> = [],
}

// A member's position among the others, and its tagged union as an index of the parts.
pub data Member { union: Int, position: Int }

pub fn alignment_of(shape: Shape) -> Int {
  match shape {
    :scalar(each) => each.alignment
    :array(element, _) => alignment_of(element)
    :group(grouping, fields) => fields.map(field => field_alignment(grouping, field)).max() else 1
    :tagged(tag_size, members) => max(tag_size, members_offset(1, members))
  }
}

// The record that has a tagged union's plain layout.
fn as_record(tag_size: Int, members: [Field]) -> Shape {
  record([field("tag", scalar(:number, tag_size, tag_size)), field("members", union(members))])
}

pub fn members_offset(tag_size: Int, members: [Field]) -> Int {
  tag_size.round_up(members.map(member => field_alignment(:union, member)).max() else 1)
}

fn field_alignment(grouping: Grouping, field: Field) -> Int {
  max(field.min_alignment, if grouping is :packed { 1 } else { alignment_of(field.shape) })
}

pub fn size_of(shape: Shape) -> Int {
  match shape {
    :scalar(each) => each.size
    :array(element, count) => size_of(element) * count
    :group(grouping, fields) => {
      var size = 0
      for index, offset in field_offsets(grouping, fields) {
        size = max(size, offset + size_of(fields[index].shape))
      }

      size.round_up(alignment_of(shape))
    }
    :tagged(tag_size, members) => size_of(as_record(tag_size, members))
  }
}

pub fn field_offsets(grouping: Grouping, fields: [Field]) -> List<Int> {
  var offsets = List<Int>(), next = 0
  for field in fields {
    while next % field_alignment(grouping, field) != 0 { next += 1 }
    offsets.push(next)
    if grouping is not :union { next += size_of(field.shape) }
  }

  offsets
}

pub fn parts_of(shape: Shape) -> List<Part> {
  var parts = List<Part>()
  add_parts(edit parts, Part { shape })
  parts
}

fn add_parts(edit parts: List<Part>, outer: Part) {
  own_index = parts.size
  parts.push(outer)
  match outer.shape {
    :scalar(_) => {}
    :array(element, count) => for index in 0..count {
      add_parts(edit parts, Part {
        path: "{outer.path}[{index}]",
        declared: "{outer.declared}[]",
        shape: element,
        offset: outer.offset + index * size_of(element),
        rigid: outer.rigid,
        within: outer.within,
      })
    }
    :group(grouping, fields) => for index, offset in field_offsets(grouping, fields) {
      add_parts(edit parts, Part {
        ..outer.inner(fields[index], offset),
        rigid: if outer.rigid is none and grouping is not :record {
          own_index
        } else {
          outer.rigid
        },
      })
    }
    :tagged(tag_size, members) => for position, member in members {
      add_parts(edit parts, Part {
        ..outer.inner(member, members_offset(tag_size, members)),
        within: outer.within + [Member { union: own_index, position }],
      })
    }
  }
}

pub fn join(outer: Str, name: Str) -> Text {
  if outer.is_empty() { name } else { "{outer}.{name}" }
}

fn Part.inner(self, named: Field, offset: Int) -> Part {
  Part {
    path: join(@path, named.name),
    declared: join(@declared, named.name),
    shape: named.shape,
    offset: @offset + offset,
    rigid: @rigid,
    within: @within,
  }
}

// The parts that aren't in another member than one of these.
pub fn live_parts(parts: [Part], active: [Member]) -> List<Part> {
  parts.filter(each => each.within.all(member => {
    (active.first_where(chosen => chosen.union == member.union) else member) == member
  }))
}

// For each of `size` bytes, whether some scalar or tag lies on it.
pub fn used_bytes(parts: [Part], size: Int, offset_of: fn(Part) -> Int) -> List<Bool> {
  var used = List.filled(size, false)
  for each in parts {
    own_size = match each.shape {
      :scalar(own) => own.size
      :tagged(tag_size, _) => tag_size
      else => continue
    }

    used[offset_of(each)..offset_of(each) + own_size].fill(true)
  }

  used
}
