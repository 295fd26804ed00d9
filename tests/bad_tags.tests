// How a scan reports a tag that names no member, and what it blames.
import fieldguards { Span, plan }
import ../shapes { array, char, field, int32, record, tagged_union }
import ./helpers { fresh, guards_now, place_of, suspects_in }
import ./sample_shapes { message, named_message, seldom_guarded }

test "a tag that names no member is damage, and its union has a plain one's guards" {
  layout = plan(named_message(), 88)
  var memory = fresh(layout, 1)
  memory[each(8..12)] = 2
  expect guards_now(layout, memory, 0) == "12-15 80-83"

  before = copy memory
  layout.arm(edit memory, 0)
  expect memory == before and not layout.is_intact(memory, 0)
  layout.initialize(edit memory, 0)
  expect layout.is_intact(memory, 0)
}

test "a tag that names no member is reported at its offset" {
  layout = plan(named_message(), 88)
  var memory = fresh(layout, 1)
  memory[..9].fill('A')
  [damage] = layout.scan(memory, 0) else panic("only the tag is damaged")
  expect damage.guard == Span { offset: 8, size: 4 } and damage.bad_tag == 65
  expect damage.bytes.is_empty()
  expect "{damage}"
    == "the tag at 8 changed to 65, which names no member, probably by an overrun of name in the record at 0"

  expect not layout.is_intact(memory, 0)
  expect place_of(layout, "body").switch(edit memory, 0, "chat") fails :bad_tag(8)
  expect place_of(layout, "name").write(edit memory, 0, "ann") succeeds
  layout.arm(edit memory, 0)
  expect layout.scan(memory, 0) == [damage]
  layout.initialize(edit memory, 0)
  expect layout.is_intact(memory, 0)
}

test "a bad tag with no field right before it still has a suspect" {
  guarded = plan(named_message(), 96)
  var memory = fresh(guarded, 1)
  memory[16] = 2
  expect suspects_in(guarded, memory) == ["16: name@0"]

  layout = plan(record([field("body", message())]), 80)
  memory = fresh(layout, 2)
  at = each(0, 80)
  memory[at] = 2
  expect suspects_in(layout, memory) == ["{at}: body@{at}"]
}

test "an unguarded array that overruns the next record's tag is blamed for it" {
  layout = plan(seldom_guarded(), 5)
  var memory = fresh(layout, 2)
  memory[1..6].fill('A')
  expect suspects_in(layout, memory) == ["5: text@0"]
}

test "a tag inside a union whose own tag is bad means nothing" {
  inner = tagged_union(1, [field("a", array(char, 2)), field("b", array(char, 2))])
  layout = plan(tagged_union(1, [field("inner", inner), field("n", int32)]), 99, guard_size: 2)
  var memory = fresh(layout, 1)
  memory[0] = 2
  memory[4] = each(0, 9)
  layout.arm(edit memory, 0)
  memory[9] = 0
  expect suspects_in(layout, memory) == ["0: @0", "8: inner.a@0 inner.b@0 n@0"]
}
