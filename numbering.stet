// The numbers that a tag holds for the members of its union.

import hint
import ./runs { TagSize }
import ./tree { Flaw }

// `numbers` is in the members' declared order, and `positions` is its inverse. The first
// `counted` members are numbered 0, 1, 2 and so on, as they all are if no numbers are given.
pub type Numbering {
  limit: Int,
  pub readonly numbers: List<Int>,
  positions: Map<Int, Int>,
  counted: Int,
}

pub fn Numbering.new(tag_size: TagSize) -> Numbering {
  Numbering { limit: 1 << (8 * tag_size), numbers: [], positions: Map(), counted: 0 }
}

// Numbers the next member, as a C enum would, or else says what's wrong with its number.
pub fn Numbering.add(edit self, given: Int?) -> Flaw? {
  number = given else (@numbers.last().map(last => last + 1) else 0)
  if number < 0 { return :negative_number }
  if number >= @limit { return :number_too_large }
  if @positions.has(number) { return :repeated_number }

  if number == @counted == @numbers.size { @counted += 1 }
  @positions[number] = @numbers.size
  @numbers.push(number)
  none
}

// The position of the member that has this number. Every call finds what a tag means by this.
pub inline fn Numbering.position_of(self, number: Size) -> Int? {
  if number < @counted { return number }
  hint.cold_path()
  @look_up(number)
}

// Inlining this would slow the walks over records that never call it.
fn Numbering.look_up(self, number: Int) -> Int? {
  hint.no_inline()
  @positions.get(number)
}
