// A little damage has to take little memory to report, however many intact records come before it.
import fieldguards { plan }
import random
import tasks
import ../shapes { array, field, int8, tagged_union }
import ./helpers { fresh, place_of }
import ./model { dense_shape }

// What comes before the damage, in 20,000 values.
type Before = guardless_records | guardless_elements | guarded_records

test "a scan's memory doesn't grow with the intact records that it passes" (seed: u64) {
  var rng = random.new(seed)
  before = each(Before.all)
  size = 2 + rng.below(10)
  value = tagged_union(1, [field("full", dense_shape(edit rng, size)), field("flag", int8)])
  (layout, count, last_value) = match before {
    :guardless_records => (plan(value, size + 1), 20_000, "")
    :guardless_elements => (plan(array(value, 100), 100 * (size + 1)), 200, "[99]")
    :guarded_records => (plan(value, 99), 20_000, "")
  }

  var memory = fresh(layout, count)
  last = place_of(layout, last_value)
  at = memory.size - layout.size
  last.switch(edit memory, at, "flag")

  // This is either the last tag, or the guard after its flag.
  offset = at + last.offset + 2 * rng.below(2)
  memory[offset] = 9
  report = tasks.isolated(limits: tasks.Limits { memory: 100_000 }, () => {
    layout.scan(memory, 0, count)
  })

  expect report.map(damage => damage.guard.offset) == [offset]
}
