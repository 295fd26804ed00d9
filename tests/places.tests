// Finding a field by its path, and reading and writing it.
import fieldguards { Layout, TooLong, plan }
import ../shapes { array, char, field, int16, int32, record, tagged_union, union }
import ./helpers { changed_offsets, fresh, guards_now, place_of }
import ./sample_shapes { message, named_message, nested }

// In C, this is 16 bytes: id at 0, padding at 1, items at 2 and 8, and total at 14.
fn order() -> Layout {
  item = record([field("name", array(char, 4)), field("price", int16)])
  plan(record([field("id", char), field("items", array(item, 2)), field("total", int16)]), 99)
}

test "a path leads to a field's offset among the guards" {
  layout = order()
  paths = ["", "id", "items", "items[0].price", "items[1]", "items[1].name[3]", "total"]
  expect paths.map(path => place_of(layout, path).offset) == [0, 0, 2, 8, 10, 13, 20]
  expect paths.map(path => place_of(layout, path).size) == [16, 1, 12, 2, 6, 1, 2]
  expect paths.filter(path => not place_of(layout, path).is_contiguous())
    == ["", "items", "items[1]"]
  expect place_of(plan(array(int16, 3), 6), "[2]").offset == 4
}

test "a record whose fields touch is contiguous" {
  expect place_of(plan(record([field("a", int16), field("b", int16)]), 4), "").is_contiguous()
}

test "a path that leads nowhere finds nothing" {
  path = each(
    "nothing",
    ".id",
    "id.",
    "id.x",
    "id[0]",
    "items.name",
    "items[2]",
    "items[-1]",
    "items[]",
    "items[0",
    "items[0]name",
    "items[99999999999999999999]",
    "é",
  )

  expect order().place(path) is none
}

test "a whole record is read and written in its plain C layout" {
  layout = order()
  var memory = fresh(layout, 2)
  place_of(layout, "").write(edit memory, layout.size, "A?bolt12nuts34$$")
  expect place_of(layout, "items[1].name").read(memory, layout.size) == "nuts"
  expect place_of(layout, "").read(memory, layout.size) == "A\0bolt12nuts34$$"
  expect layout.is_intact(memory, 0, 2)
}

test "a short value is followed by zeros, and a long one is refused" {
  layout = order()
  items = place_of(layout, "items")
  var memory = fresh(layout, 1)
  items.write(edit memory, 0, "bolt12nuts34")
  expect items.write(edit memory, 0, "x".repeat(13)) fails TooLong { size: 13, room: 12 }
  expect items.read(memory, 0) == "bolt12nuts34"
  items.write(edit memory, 0, "pin")
  expect items.read(memory, 0) == "pin\0\0\0\0\0\0\0\0\0"
}

test "changing a union's member raises no alarm, and one member reads another's bytes" {
  pair = record([field("tag", char), field("value", int32)])
  layout = plan(union([field("pair", pair), field("text", array(char, 3))]), 99)
  var memory = fresh(layout, 1)
  place_of(layout, "text").write(edit memory, 0, "abc")
  expect place_of(layout, "pair.tag").read(memory, 0) == "a"
  place_of(layout, "pair").write(edit memory, 0, "t...1234")
  expect place_of(layout, "").read(memory, 0) == "tbc\01234"
  expect layout.guards.size == 1 and layout.is_intact(memory, 0)
}

test "a write doesn't mend a damaged guard" {
  layout = order()
  var memory = fresh(layout, 1)
  memory[6] = 0
  place_of(layout, "").write(edit memory, 0, "")
  expect changed_offsets(layout, memory) == [6]
}

test "paths name the members, and not the tag" {
  layout = plan(named_message(), 88)
  expect place_of(layout, "body.chat.text[1]").offset == 17
  expect place_of(plan(nested(), 9), "inner.b").offset == 2
  expect layout.place(each("body.", "body..login", "body.tag", "bodylogin", "body[0]")) is none
  expect plan(message(), 80).place(each(".", ".login")) is none
}

test "the active member's fields are read and written, and no other member's are" {
  layout = plan(array(message(), 2), 160)
  var memory = fresh(layout, 2)
  place_of(layout, "[1].login").write(edit memory, 160, "0123456789abcdefg")
  expect place_of(layout, "[1].login.on_done").read(memory, 160) == "g\0\0\0\0\0\0\0"
  expect place_of(layout, "[1].login.user").is_contiguous() and layout.is_intact(memory, 0, 2)

  before = copy memory
  inactive = place_of(layout, each("[1].chat", "[1].chat.text", "[1].chat.text[3]"))
  expect inactive.read(memory, 160) fails :inactive("[1].chat")
  expect inactive.write(edit memory, 160, "x") fails :inactive("[1].chat")
  expect memory == before
}

test "a member of an inactive member is inactive, whatever lies where its tag would" {
  layout = plan(nested(), 10)
  var memory = fresh(layout, 1)
  memory[1] = each(0, 1, 9)
  expect place_of(layout, "inner.a").read(memory, 0) fails :inactive("inner")
}

test "a bad tag refuses the fields of its union, and not those outside it" {
  layout = plan(named_message(), 88)
  var memory = fresh(layout, 2)
  memory[88..97].fill('A')
  user = place_of(layout, "body.login.user")
  expect user.read(memory, 88) fails :bad_tag(96)
  expect user.write(edit memory, 88, "ann") fails :bad_tag(96)
  expect place_of(layout, "name").write(edit memory, 88, "ann") succeeds
}

test "writing whole tagged unions switches them, and reading gives zeros for what isn't in use" {
  layout = plan(array(nested(), 3), 99)
  var memory = fresh(layout, 1)
  all = place_of(layout, "")
  all.write(edit memory, 0, "\x01\x00abcdefg\x01\x01abcdefg\x00abc")
  expect all.read(memory, 0) == "\x01\x00abc\0\0\0\0\x01\x01abcdef\0\x00abc\0\0\0\0\0"
  expect guards_now(layout, memory, 0) == "5-9 18-19 29-30" and layout.is_intact(memory, 0)
  expect place_of(layout, "[1].inner").read(memory, 0) == "\x01abcdef"
}

test "a place that holds a whole tagged union is never contiguous" {
  expect not place_of(plan(tagged_union(1, [field("a", char)]), 2), "").is_contiguous()
}

test "a value is refused if it's too long, or a tag in it names no member" {
  layout = plan(array(nested(), 2), 99)
  var memory = fresh(layout, 1)
  all = place_of(layout, "")
  expect all.write(edit memory, 0, "\x01\x01abcdefg\x01\x02") fails :bad_tag_in_value(10)
  expect all.write(edit memory, 0, "\0".repeat(19)) fails TooLong { size: 19, room: 18 }
  expect memory == fresh(layout, 1)
}

test "a write of a whole union is refused if it would hide damage, and otherwise keeps it" {
  layout = plan(named_message(), 88)
  body = place_of(layout, "body")
  var memory = fresh(layout, 2)
  memory[88 + 8 + 24] = 0
  before = copy memory
  expect body.write(edit memory, 88, [1]) fails :damaged_guard(120)
  expect memory == before
  body.write(edit memory, 88, "")
  expect changed_offsets(layout, memory) == [120]

  memory[8] = 2
  expect body.write(edit memory, 0, "") fails :bad_tag(8)
  expect place_of(layout, "").read(memory, 0) fails :bad_tag(8)
}
