// The numbers that a tag holds for the members of its union.

import ./runs { TagSize }
import ./tree { Flaw }

// `numbers` is in the members' declared order, and `positions` is its inverse.
pub type Numbering { limit: Int, pub readonly numbers: List<Int>, positions: Map<Int, Int> }

pub fn Numbering.new(tag_size: TagSize) -> Numbering {
  Numbering { limit: 1 << (8 * tag_size), numbers: [], positions: Map() }
}

// Numbers the next member, as a C enum would, or else says what's wrong with its number.
pub fn Numbering.add(edit self, given: Int?) -> Flaw? {
  number = given else (@numbers.last().map(last => last + 1) else 0)
  if number < 0 { return :negative_number }
  if number >= @limit { return :number_too_large }
  if @positions.has(number) { return :repeated_number }

  @positions[number] = @numbers.size
  @numbers.push(number)
  none
}

// The position of the member that has this number. Every call finds what a tag means by this.
pub inline fn Numbering.position_of(self, number: Int) -> Int? {
  // Where no numbers are given, each is its member's position, and needs no hashing.
  if @numbers.get(number) == number { number } else { @positions.get(number) }
}
