// Which bytes a scan reports, and the memory that it takes.
import fieldguards { plan }
import random
import tasks
import ../shapes { array, char, field, int8, tagged_union }
import ./helpers { changed_offsets, fresh, place_of }
import ./model { dense_shape }
import ./sample_shapes { two_arrays }

test "any change to a guard byte is reported at its offset, and no change to a field is" {
  length = each(1, 2, 5, 6)
  layout = two_arrays(length)
  var memory = fresh(layout, 3)
  for offset in 0..memory.size {
    is_guard = offset % (length + 3) >= length
    for flipped in 1..=255 {
      memory[offset] ^= u8(flipped)
      expect layout.is_intact(memory, 0, 3) == not is_guard
      expect changed_offsets(layout, memory) == if is_guard { [offset] } else { [] }
      memory[offset] ^= u8(flipped)
    }
  }
}

test "records that are smaller than a word are guarded, up to the memory's last byte" {
  layout = plan(array(char, 1), 2)
  var memory = fresh(layout, 3)
  expect layout.is_intact(memory, 0, 3)
  memory[5] = 0
  expect changed_offsets(layout, memory) == [5]
}

test "a record's last word is checked, however few bytes come after the record" {
  layout = plan(array(char, each(1..=9)), 99)
  var memory = fresh(layout, 2)
  memory.grow_by(each(0..=8), 0)
  expect layout.is_intact(memory, 0, 2)
  memory[2 * layout.size - 1] = 0
  expect not layout.is_intact(memory, 0, 2)
}

test "records have to lie inside the memory" {
  layout = two_arrays(2)
  memory = fresh(layout, 2)
  expect layout.fits(memory, 0, 2) and layout.fits(memory, 10) and layout.fits(memory, 20, 0)
  expect layout.scan(memory, 20, 0).is_empty()
  expect not layout.fits(memory, each(Int.min_value(), -1, 11, Int.max_value()))
  expect not layout.fits(memory, 0, each(-1, 3, Int.max_value()))
}

test "every byte of a long guard is checked" {
  length = each(5, 8)
  guard_size = each(127, 128, 131, 200)
  layout = plan(array(char, length), 999, guard_size)
  var memory = fresh(layout, 2)
  expect layout.is_intact(memory, 0, 2)
  memory.fill(0)
  expect changed_offsets(layout, memory)
    == List.filled_by(memory.size, at => at).filter(at => at % (length + guard_size) >= length)
}

// A little damage has to take little memory to report, however many intact records come before it.
// This is what comes before the damage, in 20,000 values.
type Before = guardless_records | guardless_elements | guarded_records

test "a scan's memory doesn't grow with the intact records that it passes" (seed: u64) {
  var rng = random.new(seed)
  before = each(Before.all)
  size = 2 + rng.below(10)
  value = tagged_union(1, [field("full", dense_shape(edit rng, size)), field("flag", int8)])
  (layout, count, last_value) = match before {
    :guardless_records => (plan(value, size + 1), 20_000, "")
    :guardless_elements => (plan(array(value, 100), 100 * (size + 1)), 200, "[99]")
    :guarded_records => (plan(value, 99), 20_000, "")
  }

  var memory = fresh(layout, count)
  last = place_of(layout, last_value)
  at = memory.size - layout.size
  last.switch(edit memory, at, "flag")

  // This is either the last tag, or the guard after its flag.
  offset = at + last.offset + 2 * rng.below(2)
  memory[offset] = 9
  report = tasks.isolated(limits: tasks.Limits { memory: 100_000 }, () => {
    layout.scan(memory, 0, count)
  })

  expect report.map(damage => damage.guard.offset) == [offset]
}
