// Changing a tagged union's active member.
import fieldguards { Refusal, Suspect, plan }
import ../shapes { array, char, field, record, tagged_union }
import ./helpers { changed_offsets, fresh, guards_now, place_of }
import ./sample_shapes { message, message_layout, named_message, nested }

// A login at 0, and a chat at 80.
fn login_and_chat() -> List<u8> {
  var memory = fresh(message_layout(), 2)
  place_of(message_layout(), "").switch(edit memory, 80, "chat")
  memory
}

test "a switch changes the guards, raises no alarm, and starts its member afresh" {
  layout = message_layout()
  whole = place_of(layout, "")
  var memory = login_and_chat()
  place_of(layout, "chat.text").write(edit memory, 80, "x".repeat(64))
  expect [0, 80].map(at => whole.active_member(memory, at)) == ["login", "chat"]
  expect [0, 80].map(at => guards_now(layout, memory, at)) == ["4-7 24-31 40-79", "4-7 72-75"]
  expect layout.is_intact(memory, 0, 2) and not layout.equal(memory, 0, memory, 80)

  user = place_of(layout, "login.user")
  expect user.read(memory, 80) fails :inactive("login")
  expect user.write(edit memory, 80, "ann") fails :inactive("login")
  expect whole.read(memory, 80) == concat(["\x01\0\0\0\0\0\0\0", "x".repeat(64), "\0".repeat(8)])

  whole.switch(edit memory, 80, "login")
  expect layout.is_intact(memory, 0, 2) and layout.equal(memory, 0, memory, 80)

  user.write(edit memory, 80, "ann")
  whole.switch(edit memory, 80, "login")
  expect memory == fresh(layout, 2)
}

type Change = switch | copy_record | write

// Makes the record at 0 a chat, like the one at 80.
fn make_a_chat(edit memory: [u8], change: Change) {
  whole = place_of(message_layout(), "")
  match change {
    :switch => whole.switch(edit memory, 0, "chat")
    :copy_record => message_layout().copy_record(edit memory, 0, 80)
    :write => whole.write(edit memory, 0, whole.read(memory, 80))
  }
}

test "a change of member that would turn damage into data is refused" {
  var memory = login_and_chat()
  memory[24] = 0
  before = copy memory
  expect make_a_chat(edit memory, each(Change.all)) fails Refusal(:damaged_guard(24))
  expect memory == before
}

test "a damaged byte that stays a guard stays damaged" {
  var memory = login_and_chat()
  memory[72] = 0
  make_a_chat(edit memory, each(Change.all))
  expect changed_offsets(message_layout(), memory) == [72]
  expect message_layout().scan(memory, 0, 2)[0].suspects[0]
    == Suspect { record_at: 0, path: "chat.text" }
}

test "a copy and then a move take the member along" {
  layout = message_layout()
  whole = place_of(layout, "")
  var memory = login_and_chat()
  memory.grow_to(243, 0)
  place_of(layout, "chat.text").write(edit memory, 80, "hi")
  layout.copy_record(edit memory, 0, 80)
  expect whole.active_member(memory, 0) == "chat"
  expect layout.is_intact(memory, 0) and layout.equal(memory, 0, memory, 80)

  memory[73] ^= 1
  layout.move_records(edit memory, 163, 0)
  expect whole.active_member(memory, 163) == "chat"
  expect layout.scan(memory, 163).flat_map(damage => damage.bytes.map(byte => byte.offset)) == [236]
}

test "each element has its own tag" {
  layout = plan(record([field("items", array(message(), 1000))]), 80_000)
  var memory = fresh(layout, 1)
  for index in 1..1000 by 2 {
    place_of(layout, "items[{index}]").switch(edit memory, 0, "chat")
  }

  expect layout.is_intact(memory, 0)

  memory[40_024] = 0
  memory[40_152] = 0
  expect changed_offsets(layout, memory) == [40_024, 40_152]
  expect layout.scan(memory, 0).map(damage => damage.suspects[0].path)
    == ["items[500].login.user", "items[501].chat.text"]
}

test "an inner union can be switched only while it's active" {
  layout = plan(nested(), 10)
  (outer, inner) = (place_of(layout, ""), place_of(layout, "inner"))
  var memory = fresh(layout, 1)
  expect inner.switch(edit memory, 0, "b") fails :inactive("inner")
  expect inner.active_member(memory, 0) fails :inactive("inner")

  outer.switch(edit memory, 0, "inner")
  expect guards_now(layout, memory, 0) == "5-9" and inner.active_member(memory, 0) == "a"
  inner.switch(edit memory, 0, "b")
  expect guards_now(layout, memory, 0) == "8-9" and layout.is_intact(memory, 0)
}

test "a switch doesn't erase a bad tag inside the active member" {
  layout = plan(nested(), 10)
  outer = place_of(layout, "")
  var memory = fresh(layout, 1)
  outer.switch(edit memory, 0, "inner")
  memory[1] = 2
  expect outer.switch(edit memory, 0, each("wide", "inner")) fails :bad_tag(1)
  expect outer.active_member(memory, 0) == "inner"
  expect place_of(layout, "inner").active_member(memory, 0) fails :bad_tag(1)
}

test "a tag holds its member's number, little-endian" {
  (tag_size, count, tag) = each((1, 256, "ff"), (2, 259, "0201"), (4, 259, "02010000"))
  layout =
    plan(tagged_union(tag_size, List.filled_by(count, number => field("m{number}", char))), 99)
  var memory = fresh(layout, 1)
  place_of(layout, "").switch(edit memory, 0, "m{count - 1}")
  expect memory[..tag_size].map(byte => Int(byte).hex(2)).join("") == tag
  expect place_of(layout, "").active_member(memory, 0) == "m{count - 1}"
    and layout.is_intact(memory, 0)
}

fn switch_refusal(path: Str, member: Str) -> Text {
  layout = plan(named_message(), 88)
  var memory = fresh(layout, 1)
  place_of(layout, path).switch(edit memory, 0, member) catch e { return "{e}" }
  "switched"
}

test "only a tagged union can be switched, and only to a member" {
  expect switch_refusal(each("", "name", "body.login"), "user") == "the place isn't a tagged union"
  expect switch_refusal("body", "logout") == "the union has no member named logout"
}
