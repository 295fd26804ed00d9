// Damage to several guards or tags in a row is traced back to where the overrun began.
import fieldguards { plan }
import ../shapes { Shape, array, char, field, int32, int64, record, tagged_union }
import ./helpers { changed_offsets, fresh, overrun, suspects_in }
import ./sample_shapes { named_message }

test "a long overrun is traced back through guards and records to where it began" {
  layout = plan(record([field("a", array(char, 4)), field("b", array(char, 4))]), 12, guard_size: 2)
  expect overrun(layout, "a", 13) == ["4: a@0", "10: a@0 b@0", "16: a@0 a@12"]
}

test "two short overruns aren't taken for one long one" {
  layout = plan(record([field("a", array(char, 4)), field("b", array(char, 4))]), 12, guard_size: 2)
  var memory = fresh(layout, 1)
  memory[4] = 0
  memory[10] = 0
  expect suspects_in(layout, memory) == ["4: a@0", "10: b@0"]
}

// Puts a terminator one byte too far in each of two records.
fn repeated_off_by_one(budget: Int, guard_size: Int) -> List<Text> {
  shape = record([field("name", array(char, 15)), field("id", int64)])
  layout = plan(shape, budget, guard_size)
  var memory = fresh(layout, 2)
  for at in [15, layout.size + 15] { memory[at] = 0 }
  expect changed_offsets(layout, memory) == [15, layout.size + 15]
  suspects_in(layout, memory)
}

test "two damaged one-byte guards in a row are taken for one overrun, and wider guards aren't" {
  expect repeated_off_by_one(budget: 24, guard_size: 1) == ["15: name@0", "39: name@0 name@24"]
  expect repeated_off_by_one(budget: 32, guard_size: 2) == ["15: name@0", "47: name@32"]
}

test "a long overrun is traced back through a tag, whose union is scanned as a plain one" {
  layout = plan(named_message(), 96)
  var memory = fresh(layout, 1)
  memory[..89].fill('A')
  expect suspects_in(layout, memory) == [
    "8: name@0",
    "16: name@0",
    "20: name@0 body@0",
    "88: name@0 body.chat.text@0 body.login.user@0",
  ]
}

// Its tag is followed by a guard, at 1 to 3.
fn number_or_char() -> Shape { tagged_union(1, [field("n", int32), field("c", char)]) }

test "a bad tag that's the origin of an overrun, and is right before the guard, is named once" {
  layout = plan(number_or_char(), 8)
  var memory = fresh(layout, 1)
  memory[..2].fill('A')
  expect layout.scan(memory, 0).map(damage => "{damage}") == [
    "the tag at 0 changed to 65, which names no member, probably by an overrun of the record at 0",
    "the guard changed at 1, probably by an overrun of the record at 0",
  ]

  expect suspects_in(plan(record([field("v", number_or_char())]), 8), memory)
    == ["0: v@0", "1: v@0"]
}
