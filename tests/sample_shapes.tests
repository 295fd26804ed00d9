// The shapes and layouts that the examples in several files share.
import fieldguards { Layout, plan }
import ../shapes {
  Shape, array, byte, char, code_pointer, field, int16, int32, int8, record, tagged_union,
}

pub fn message(length: Shape = int32) -> Shape {
  tagged_union(4, [
    field("login", record([
      field("user", array(char, 16)).untrusted(),
      field("on_done", code_pointer),
    ])),
    field("chat", record([field("text", array(char, 64)).untrusted(), field("len", length)])),
  ])
}

// A message's guards are 4-7, 24-31 and 40-79 for a login, and 4-7 and 72-75 for a chat.
pub fn message_layout() -> Layout { plan(message(), 80) }

pub fn named_message() -> Shape {
  record([field("name", array(char, 8)), field("body", message())])
}

pub fn nested() -> Shape {
  inner = tagged_union(1, [field("a", array(char, 3)), field("b", array(char, 6))])
  tagged_union(1, [field("wide", array(char, 8)), field("inner", inner)])
}

// Only `b` and `d` are given numbers.
pub fn partly_numbered(d: Int = 2) -> Shape {
  tagged_union(1, [
    field("a", int8),
    field("b", int8).numbered(5),
    field("c", int8),
    field("d", int8).numbered(d),
    field("e", int8),
  ])
}

pub fn address() -> Shape {
  tagged_union(2, [
    field("unset", int8).numbered(0),
    field("inet", record([field("port", int16), field("host", array(byte, 4))])).numbered(2),
    field("inet6", record([field("port", int16), field("host", array(byte, 16))])).numbered(10),
    field("local", record([field("path", array(char, 12))])).numbered(1),
  ])
}

// This is 5 bytes. Only `small` has a guard, at 2 to 4.
pub fn seldom_guarded() -> Shape {
  tagged_union(1, [
    field("text", array(char, 4)),
    field("number", record(["a", "b", "c", "d"].map(name => field(name, int8)))),
    field("small", int8),
  ])
}

// Two arrays, each followed by three guard bytes, so a record's size is `length * 2 + 6`.
pub fn two_arrays(length: Int, seed: u64 = 0) -> Layout {
  shape = record([field("a", array(char, length)), field("b", array(char, length))])
  plan(shape, 999, guard_size: 3, seed: seed)
}
