import fieldguards { Layout, TooLong, plan }
import ../shapes { array, char, field, int16, int32, record, union }
import ./helpers { changed_offsets, fresh, place_of }

// In C, this is 16 bytes: id at 0, padding at 1, items at 2 and 8, and total at 14.
fn order() -> Layout {
  item = record([field("name", array(char, 4)), field("price", int16)])
  plan(record([field("id", char), field("items", array(item, 2)), field("total", int16)]), 99)
}

test "a path leads to a field's offset among the guards" {
  layout = order()
  paths = ["", "id", "items", "items[0].price", "items[1]", "items[1].name[3]", "total"]
  expect paths.map(path => place_of(layout, path).offset) == [0, 0, 2, 8, 10, 13, 20]
  expect paths.map(path => place_of(layout, path).size) == [16, 1, 12, 2, 6, 1, 2]
  expect paths.filter(path => not place_of(layout, path).is_contiguous())
    == ["", "items", "items[1]"]
  expect place_of(plan(array(int16, 3), 6), "[2]").offset == 4
}

test "a record whose fields touch is contiguous" {
  expect place_of(plan(record([field("a", int16), field("b", int16)]), 4), "").is_contiguous()
}

test "a path that leads nowhere finds nothing" {
  path = each(
    "nothing",
    ".id",
    "id.",
    "id.x",
    "id[0]",
    "items.name",
    "items[2]",
    "items[-1]",
    "items[]",
    "items[0",
    "items[0]name",
    "items[99999999999999999999]",
    "é",
  )

  expect order().place(path) is none
}

test "a whole record is read and written in its plain C layout" {
  layout = order()
  var memory = fresh(layout, 2)
  place_of(layout, "").write(edit memory, layout.size, "A?bolt12nuts34$$")
  expect place_of(layout, "items[1].name").read(memory, layout.size) == "nuts"
  expect place_of(layout, "").read(memory, layout.size) == "A\0bolt12nuts34$$"
  expect layout.is_intact(memory, 0, 2)
}

test "a short value is followed by zeros, and a long one is refused" {
  layout = order()
  items = place_of(layout, "items")
  var memory = fresh(layout, 1)
  items.write(edit memory, 0, "bolt12nuts34")
  expect items.write(edit memory, 0, "x".repeat(13)) fails TooLong { size: 13, room: 12 }
  expect items.read(memory, 0) == "bolt12nuts34"
  items.write(edit memory, 0, "pin")
  expect items.read(memory, 0) == "pin\0\0\0\0\0\0\0\0\0"
}

test "changing a union's member raises no alarm, and one member reads another's bytes" {
  pair = record([field("tag", char), field("value", int32)])
  layout = plan(union([field("pair", pair), field("text", array(char, 3))]), 99)
  var memory = fresh(layout, 1)
  place_of(layout, "text").write(edit memory, 0, "abc")
  expect place_of(layout, "pair.tag").read(memory, 0) == "a"
  place_of(layout, "pair").write(edit memory, 0, "t...1234")
  expect place_of(layout, "").read(memory, 0) == "tbc\01234"
  expect layout.guards.size == 1 and layout.is_intact(memory, 0)
}

test "a write doesn't mend a damaged guard" {
  layout = order()
  var memory = fresh(layout, 1)
  memory[6] = 0
  place_of(layout, "").write(edit memory, 0, "")
  expect changed_offsets(layout, memory) == [6]
}
