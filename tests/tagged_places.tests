import fieldguards { TooLong, plan }
import ../shapes { array, char, field, tagged_union }
import ./helpers { changed_offsets, fresh, guards_now, place_of }
import ./sample_shapes { message, named_message, nested }

test "the active member's fields are read and written, and no other member's are" {
  layout = plan(array(message(), 2), 160)
  var memory = fresh(layout, 2)
  place_of(layout, "[1].login").write(edit memory, 160, "0123456789abcdefg")
  expect place_of(layout, "[1].login.on_done").read(memory, 160) == "g\0\0\0\0\0\0\0"
  expect place_of(layout, "[1].login.user").is_contiguous() and layout.is_intact(memory, 0, 2)

  before = copy memory
  inactive = place_of(layout, each("[1].chat", "[1].chat.text", "[1].chat.text[3]"))
  expect inactive.read(memory, 160) fails :inactive("[1].chat")
  expect inactive.write(edit memory, 160, "x") fails :inactive("[1].chat")
  expect memory == before
}

test "a member of an inactive member is inactive, whatever lies where its tag would" {
  layout = plan(nested(), 10)
  var memory = fresh(layout, 1)
  memory[1] = each(0, 1, 9)
  expect place_of(layout, "inner.a").read(memory, 0) fails :inactive("inner")
}

test "a bad tag refuses the fields of its union, and not those outside it" {
  layout = plan(named_message(), 88)
  var memory = fresh(layout, 2)
  memory[88..97].fill('A')
  user = place_of(layout, "body.login.user")
  expect user.read(memory, 88) fails :bad_tag(96)
  expect user.write(edit memory, 88, "ann") fails :bad_tag(96)
  expect place_of(layout, "name").write(edit memory, 88, "ann") succeeds
}

test "writing whole tagged unions switches them, and reading gives zeros for what isn't in use" {
  layout = plan(array(nested(), 3), 99)
  var memory = fresh(layout, 1)
  all = place_of(layout, "")
  all.write(edit memory, 0, "\x01\x00abcdefg\x01\x01abcdefg\x00abc")
  expect all.read(memory, 0) == "\x01\x00abc\0\0\0\0\x01\x01abcdef\0\x00abc\0\0\0\0\0"
  expect guards_now(layout, memory, 0) == "5-9 18-19 29-30" and layout.is_intact(memory, 0)
  expect place_of(layout, "[1].inner").read(memory, 0) == "\x01abcdef"
}

test "a place that holds a whole tagged union is never contiguous" {
  expect not place_of(plan(tagged_union(1, [field("a", char)]), 2), "").is_contiguous()
}

test "a value is refused if it's too long, or a tag in it names no member" {
  layout = plan(array(nested(), 2), 99)
  var memory = fresh(layout, 1)
  all = place_of(layout, "")
  expect all.write(edit memory, 0, "\x01\x01abcdefg\x01\x02") fails :bad_tag_in_value(10)
  expect all.write(edit memory, 0, "\0".repeat(19)) fails TooLong { size: 19, room: 18 }
  expect memory == fresh(layout, 1)
}

test "a write of a whole union is refused if it would hide damage, and otherwise keeps it" {
  layout = plan(named_message(), 88)
  body = place_of(layout, "body")
  var memory = fresh(layout, 2)
  memory[88 + 8 + 24] = 0
  before = copy memory
  expect body.write(edit memory, 88, [1]) fails :damaged_guard(120)
  expect memory == before
  body.write(edit memory, 88, "")
  expect changed_offsets(layout, memory) == [120]

  memory[8] = 2
  expect body.write(edit memory, 0, "") fails :bad_tag(8)
  expect place_of(layout, "").read(memory, 0) fails :bad_tag(8)
}
