// Reads and writes one field of a record, around any guards that are inside it.

part lemmas/places

import ./geometry { Geometry, instance_count }
import ./numbering { Numbering }
import ./patterns { Pattern }
import ./refusals { Refusal }
import ./region_builder
import ./regions { Region, read_tag }
import ./spans { Span, are_apart, covers, holds_data, lie_within }
import ./tagged
import ./tree { Tree, max_size, path_marks, root }

// A field, an element or a whole record. Its value is the `size` bytes that C would give it,
// whatever guards have been inserted in it.
pub type Place {
  // From the start of the record.
  pub readonly offset: Int,
  pub readonly size: Int,
  record_size: Int,
  // A place that holds whole tagged unions has those, and no pieces.
  pieces: List<Piece>,
  unions: Unions?,
  // The members of tagged unions that it's in, outermost first.
  members: List<Member>,
} where members.all(member => member.tag_offset + member.numbering.tag_size <= record_size)
  claim are_in_order(@pieces)
  claim if @unions is none {
    @pieces.size > 0 and @pieces[0].in_record == @offset
  } else {
    @pieces.is_empty()
  }
  claim if @unions is some(unions) {
    unions.region.plain_size == @size
      and 0 <= @offset
      and @offset + unions.region.size <= @record_size
  }

  claim 0 < @record_size, 0 < @size <= max_size
  claim every piece in @pieces {
    0 <= piece.in_record
      and piece.in_record + piece.size <= @record_size
      and piece.in_value + piece.size <= @size
  }

// Whether the byte at `offset` in a record holds a part of this field's value.
pub spec fn Place.has(self, offset: Int) -> Bool { is_in_piece(@pieces, offset) }

spec fn is_in_piece(pieces: [Piece], offset: Int) -> Bool {
  any piece in pieces { piece.in_record <= offset < piece.in_record + piece.size }
}

// Whether the pieces follow each other without overlap, both in the value and in the record.
spec fn are_in_order(pieces: [Piece]) -> Bool {
  every i in 0..pieces.size {
    pieces[i].size > 0 and pieces[i].in_value >= 0 and every j in 0..i {
      pieces[j].in_value + pieces[j].size <= pieces[i].in_value
        and pieces[j].in_record + pieces[j].size <= pieces[i].in_record
    }
  }
}

// Bytes that are together both in the value and in the record.
data Piece { in_value: Int, in_record: Int, size: Int }

// `salt` is that of the layout's masks. There's a `roster` if the place is itself a tagged union.
data Unions { region: Region, salt: u64, roster: Roster? }
  where (roster?.names.size else 0) <= region.member_count()

// The names and numbers of a tagged union's members, in their declared order.
data Roster { names: List<Text>, numbering: Frozen<Numbering> }
  where names.size == numbering.numbers.size

// `numbering` is that of its union, and `tag_offset` is from the start of the record.
data Member { path: Text, number: Int, numbering: Frozen<Numbering>, tag_offset: Size }

pub spec fn Place.is_in_record_of(self, size: Int) -> Bool { @record_size == size }

pub spec fn Place.involves_tags(self) -> Bool { @unions is not none or not @members.is_empty() }

pub data TooLong { size: Int, room: Int }

TooLong is Shown {
  fn text(self) -> Text { "a value of {@size} bytes doesn't fit in a field of {@room}" }
}

internal fn find(tree: Tree, plain: Geometry, guarded: Geometry, salt: u64, path: Str) -> Place? {
  proved require plain.lays_out(tree), guarded.lays_out(tree)
  claim if result is some(place) {
    place.is_in_record_of(guarded.record_size(tree)) and every offset: Int {
      if place.has(offset) { holds_data(tree, guarded, root, offset, []) }
    }
  }

  claim if result is some(place) and place.involves_tags() { tree.nodes[root].holds_tags }

  var members = List<Member>()
  (id, offset) = try follow(tree, guarded, path, edit members)
  var pieces = List<Piece>(), unions: Unions? = none
  if tree.nodes[id].holds_tags {
    region = region_builder.region_of(tree, plain, guarded, id, guarded.extents[id].size)
    unions = Unions { region, salt, roster: roster_of(tree, id) }
  } else {
    pieces = pair_up(spans.used_spans(tree, plain, id), spans.used_spans(tree, guarded, id), offset)
  }

  prove every piece in pieces {
    is_in_piece(pieces, piece.in_record) and is_in_piece(pieces, piece.in_record + piece.size - 1)
  }

  record_size = guarded.record_size(tree)
  Place { offset, size: plain.extents[id].size, record_size, pieces, unions, members }
}

fn roster_of(tree: Tree, id: Int) -> Roster? {
  :tagged(union) = tree.nodes[id].kind else return none
  names = tree.members(union).map(member => tree.nodes[member].name)
  Roster { names, numbering: union.numbering }
}

// The node that a path such as "items[2].name" leads to, and the offset of that instance. It adds
// the members on the way there to `members`.
fn follow(tree: Tree, geometry: Geometry, path: Str, edit members: List<Member>) -> (Int, Int)? {
  proved require geometry.lays_out(tree)
  claim if result is some((id, offset)) { is_part_of_record(tree, geometry, id, offset) }
  claim if not tree.nodes[root].holds_tags and result is some((id, _)) {
    not tree.nodes[id].holds_tags and members == old members
  }

  // So what's proved of all of an array's instances holds of each one that a path can reach.
  claim if result is some((id, offset)) {
    any number in 0..instance_count(tree, id) { geometry.start_of(tree, id, number) == offset }
  }

  var id = root, offset = 0, rest: Str = path
  spec var number = 0
  while not rest.is_empty() {
    invariant is_part_of_record(tree, geometry, id, offset)
    invariant 0 <= number < instance_count(tree, id), geometry.start_of(tree, id, number) == offset

    // A tagged union's members are named as its own fields, but they lie in its body.
    kind = tree.nodes[id].kind
    start = offset
    if kind is :tagged(union) {
      id = union.body
      offset += geometry.extents[id].offset
      prove is_part_of_record(tree, geometry, id, offset)
      prove 0 <= number < instance_count(tree, id), geometry.start_of(tree, id, number) == offset
    }

    node = tree.nodes[id]
    if node.kind is :array(count) {
      (digits, after) = (try rest.strip_prefix("[")).cut(']')
      index = try digits.parse_digits(10)
      if index >= count { return none }
      proof element_is_part(tree, geometry, id, index)
      spec number = number * count + index
      offset += index * (geometry.extents[id].size / count)
      id = node.children[0]
      rest = try after
    } else {
      named = if rest.size == path.size { rest } else { try rest.strip_prefix(".") }
      name = named[..named.find_in_or_end(path_marks)]
      position = try node.children.find_where(child => tree.nodes[child].name == name)
      rest = named[name.size..]
      if kind is :tagged(union) {
        members.push(Member {
          path: path[..path.size - rest.size],
          number: union.numbering.numbers[position],
          numbering: union.numbering,
          tag_offset: start,
        })
      }

      id = node.children[position]
      offset += geometry.extents[id].offset
    }
  }

  (id, offset)
}

// Both layouts have the same data bytes in the same order, but their gaps fall in different places.
fn pair_up(plain: [Span], guarded: [Span], offset: Int) -> List<Piece> {
  proved require are_apart(plain), are_apart(guarded), every span in plain { span.offset >= 0 }
  claim are_in_order(result)
  claim every piece in result {
    piece.in_value + piece.size <= plain[plain.size - 1].offset + plain[plain.size - 1].size
  }

  claim every byte: Int {
    if is_in_piece(result, byte) { covers(guarded, byte - offset) }
  }

  claim if plain.size > 0 {
    result.size > 0 and result[0].in_record == offset + guarded[0].offset
  }

  var pieces = List<Piece>(), index = 0, done = 0
  for number, span in plain {
    var in_value = span.offset
    while in_value < span.end() {
      invariant can_go_on(pieces, guarded, offset, index, done)
      invariant span.offset <= in_value <= span.offset + span.size,
        (number > 0 or in_value > span.offset) == (pieces.size > 0)
      invariant every piece in pieces { piece.in_value + piece.size <= in_value }

      size = min(span.end() - in_value, guarded[index].size - done)
      pieces.push(Piece { in_value, in_record: offset + guarded[index].offset + done, size })
      in_value += size
      done += size
      if done == guarded[index].size { (index, done) = (index + 1, 0) }
    }
  }

  pieces
}

// Whether the place is exactly the `size` bytes at `offset`, so that it's safe to write them
// directly while its member is active.
pub fn Place.is_contiguous(self) -> Bool {
  claim if result {
    every offset in @offset..@offset + @size { @has(offset) }
  }

  @unions is none and @pieces[0].size == @size
}

// Whether this field of the record at `at` holds the value, followed by zeros.
pub spec fn Place.holds(self, memory: [u8], at: Int, value: [u8]) -> Bool {
  every piece in @pieces { piece.holds(memory, at, value) }
}

spec fn Piece.holds(self, memory: [u8], at: Int, value: [u8]) -> Bool {
  every i in 0..@size {
    memory.get(at + @in_record + i) == (value.get(@in_value + i) else 0)
  }
}

// Refuses a place that's in a member which isn't active in the record at `at`.
inline fn Place.check_active(self, memory: [u8], at: Int) fails Refusal {
  for member in @members {
    number = read_tag(memory, at + member.tag_offset, member.numbering.tag_size)
    if number == member.number { continue }
    if member.numbering.position_of(number) is none { fail :bad_tag(at + member.tag_offset) }
    fail :inactive(member.path)
  }
}

// Sets this field of the record at `at`. A value that's short is followed by zeros, and one that's
// too long changes nothing. Whatever is in the value's own padding is ignored. Any tagged unions in
// it switch to the members that the value's tags name.
pub fn Place.write(self, edit memory: [u8], at: Int, value: [u8]) fails TooLong | Refusal {
  require 0 <= at <= memory.size - @record_size
  claim never panics
  claim @involves_tags() or fails == (value.size > @size)
  claim if fails { memory == old memory } else { @holds(memory, at, value) }
  claim match @unions {
    some(unions) => @keeps_damage(unions, old memory, memory, at)
    none => every i in 0..memory.size {
      if not @has(i - at) { memory[i] == (old memory)[i] }
    }
  }

  if value.size > @size { fail TooLong { size: value.size, room: @size } }
  @check_active(memory, at)
  if @unions is some(unions) {
    return @assign(unions, edit memory, at, tagged.unpack(unions.region, value))
  }

  for piece in @pieces {
    given = value[min(piece.in_value, value.size)..min(piece.in_value + piece.size, value.size)]
    start = at + piece.in_record
    memory[start..start + given.size].copy_from(given)
    memory[start + given.size..start + piece.size].fill(0)
  }
}

// Whether nothing outside the place has changed, and it has the same bad tags and damaged guard
// bytes.
spec fn Place.keeps_damage(self, unions: Unions, before: [u8], after: [u8], at: Size) -> Bool {
  region = unions.region
  (start, end) = (at + @offset, at + @offset + region.size)
  pattern = Pattern.new(unions.salt, at)
  old_bytes = before.slice(start, end) else return false
  bytes = after.slice(start, end) else return false
  every i in 0..before.size { start <= i < end or after.get(i) == before[i] }
    and every i in 0..region.size {
      (region.role(bytes, i) is :bad_tag) == (region.role(old_bytes, i) is :bad_tag)
        and tagged.changed_to(region, bytes, @offset, pattern, i)
          == tagged.changed_to(region, old_bytes, @offset, pattern, i)
    }
}

// Gives the place the tags and data of `source`, which is laid out as the place is in its record.
fn Place.assign(self, unions: Unions, edit memory: [u8], at: Size, source: [u8]) fails Refusal {
  proved require @unions == unions, at <= memory.size - @record_size
  proved require source.size == unions.region.size, not tagged.has_bad_tag(unions.region, source)
  claim if fails { memory == old memory }
  claim @keeps_damage(unions, old memory, memory, at)

  pattern = Pattern.new(unions.salt, at)
  tagged.assign(unions.region, edit memory[at..at + @record_size], @offset, pattern, source)
}

// The value of this field of the record at `at`, with zeros for its padding, and for the bytes that
// its active members don't use.
pub fn Place.read(self, memory: [u8], at: Int) -> List<u8> fails Refusal {
  require 0 <= at <= memory.size - @record_size
  claim never panics
  claim @involves_tags() or succeeds
  claim if succeeds { result.size == @size and @holds(memory, at, result) }

  @check_active(memory, at)
  if @unions is some(unions) {
    bytes = memory[at + @offset..at + @offset + unions.region.size]
    tagged.check_tags(unions.region, bytes, at + @offset)
    return tagged.pack(unions.region, bytes)
  }

  var value = List.filled(@size, u8(0))
  for piece in @pieces {
    start = at + piece.in_record
    value[piece.in_value..piece.in_value + piece.size].copy_from(memory[start..start + piece.size])
  }

  value
}

// The name of this tagged union's active member, in the record at `at`.
pub fn Place.active_member(self, memory: [u8], at: Int) -> Text fails Refusal {
  require 0 <= at <= memory.size - @record_size

  (_, roster) = @as_tagged_union()
  @check_active(memory, at)
  number = read_tag(memory, at + @offset, roster.numbering.tag_size)
  roster.names[roster.numbering.position_of(number) else fail :bad_tag(at + @offset)]
}

// Makes a member of this tagged union active, and starts it afresh, even if it was active already.
pub fn Place.switch(self, edit memory: [u8], at: Int, member: Str) fails Refusal {
  require 0 <= at <= memory.size - @record_size
  claim never panics
  claim if fails { memory == old memory }
  claim if @unions is some(unions) { @keeps_damage(unions, old memory, memory, at) }

  (unions, roster) = @as_tagged_union()
  position = roster.names.find_where(name => name == member) else fail :no_such_member(member)
  @check_active(memory, at)
  @assign(unions, edit memory, at, tagged.fresh_member(unions.region, position))
}

fn Place.as_tagged_union(self) -> (read Unions, read Roster) fails Refusal {
  if @unions is some(unions) and unions.roster is some(roster) { return (unions, roster) }
  fail :not_a_tagged_union
}
