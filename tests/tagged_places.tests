import fieldguards { plan }
import ../shapes { array }
import ./helpers { fresh, place_of }
import ./messages { message, named_message, nested }

test "the active member's fields are read and written, and no other member's are" {
  layout = plan(array(message(), 2), 160)
  var memory = fresh(layout, 2)
  place_of(layout, "[1].login").write(edit memory, 160, "0123456789abcdefg")
  expect place_of(layout, "[1].login.on_done").read(memory, 160) == "g\0\0\0\0\0\0\0"
  expect place_of(layout, "[1].login.user").is_contiguous() and layout.is_intact(memory, 0, 2)

  before = copy memory
  inactive = place_of(layout, each("[1].chat", "[1].chat.text", "[1].chat.text[3]"))
  expect inactive.read(memory, 160) fails :inactive("[1].chat")
  expect inactive.write(edit memory, 160, "x") fails :inactive("[1].chat")
  expect memory == before
}

test "a member of an inactive member is inactive, whatever lies where its tag would" {
  layout = plan(nested(), 10)
  var memory = fresh(layout, 1)
  memory[1] = each(0, 1, 9)
  expect place_of(layout, "inner.a").read(memory, 0) fails :inactive("inner")
}

test "a bad tag refuses the fields of its union, and not those outside it" {
  layout = plan(named_message(), 88)
  var memory = fresh(layout, 2)
  memory[88..97].fill('A')
  user = place_of(layout, "body.login.user")
  expect user.read(memory, 88) fails :bad_tag(96)
  expect user.write(edit memory, 88, "ann") fails :bad_tag(96)
  expect place_of(layout, "name").write(edit memory, 88, "ann") succeeds
}
