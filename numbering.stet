// A tag's size, and the numbers that it holds for the members of its union.

import ./tree { Flaw }

pub type TagSize = Int where it is 1 | 2 | 4

// `numbers` is in the members' declared order, and `positions` is its inverse. The first
// `counted` members are numbered 0, 1, 2 and so on, as they all are if no numbers are given.
pub type Numbering {
  pub readonly tag_size: TagSize,
  pub readonly numbers: List<Int>,
  positions: Map<Int, Int>,
  counted: Int,
}
  claim every position, number in @numbers {
    fits_tag(number, @tag_size) and @positions.get(number) == position
  }
  claim every number: Int {
    if @positions.get(number) is some(position) { @numbers.get(position) == number }
  }
  claim 0 <= @counted <= @numbers.size,
    every position in 0..@counted { @numbers[position] == position }

pub spec fn fits_tag(number: Int, size: TagSize) -> Bool {
  0 <= number <= match size {
    1 => 0xff
    2 => 0xffff
    else => 0xffff_ffff
  }
}

pub fn Numbering.new(tag_size: TagSize) -> Numbering {
  Numbering { tag_size, numbers: [], positions: Map(), counted: 0 }
}

// Numbers the next member, as a C enum would, or else says what's wrong with its number.
pub fn Numbering.add(edit self, given: Int?) -> Flaw? {
  spec before = old @numbers
  spec next = given else if before.is_empty() { 0 } else { before[before.size - 1] + 1 }
  claim (result is none) == (fits_tag(next, @tag_size) and not before.has(next))
  claim @numbers == if result is none { before + [next] } else { before }

  number = given else (@numbers.last().map(last => last + 1) else 0)
  if number < 0 { return :negative_number }
  if number >= 1 << (8 * @tag_size) { return :number_too_large }
  if @positions.has(number) { return :repeated_number }

  if number == @counted == @numbers.size { @counted += 1 }
  @positions[number] = @numbers.size
  @numbers.push(number)
  none
}

// The position of the member that has this number. Every call finds what a tag means by this.
pub inline fn Numbering.position_of(self, number: Size) -> Int? {
  claim result == @numbers.find(number)

  if number < @counted { number } else { @positions.get(number) }
}
