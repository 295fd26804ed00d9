// Plans a session record under two budgets, uses a few sessions properly, and then lets a careless
// string copy overrun one of them.
import fieldguards { Layout, Place }
import ../shapes { Shape, array, byte, char, code_pointer, field, int32, record, union }

fn session() -> Shape {
  record([
    field("user", array(char, 16)).untrusted(),
    field("on_close", code_pointer),
    field("token", array(byte, 13)),
    field("is_admin", int32).sensitive(),
    field("peer", union([field("ipv4", array(byte, 4)), field("ipv6", array(byte, 16))])),
    field("note", array(char, 12)),
  ])
}

fn print_plan(layout: Layout, budget: Int) {
  Console.print("With a budget of {budget}, {layout.plain_size} bytes become {layout.size}:")
  for risk in layout.risks {
    score = "{risk.score}".pad_start(2)
    Console.print("  {risk.path.pad_end(10)} risk {score}  {risk.protection.words}")
  }
}

fn place(layout: Layout, path: Str) -> Place {
  layout.place(path) else panic("a session has no {path}")
}

// Like C's strcpy, this doesn't know how much room there is.
fn strcpy(edit memory: [u8], at: Int, text: Str) {
  memory[at..at + text.size].copy_from(text)
  memory[at + text.size] = 0
}

fn main() {
  print_plan(fieldguards.plan(session(), 80), 80)
  layout = fieldguards.plan(session(), 96)
  print_plan(layout, 96)

  var memory = List.filled(3 * layout.size, u8(0))
  layout.initialize(edit memory, 0, 3)
  second = layout.size

  place(layout, "user").write(edit memory, 0, "ann")
  place(layout, "peer.ipv4").write(edit memory, 0, [192, 0, 2, 1])
  place(layout, "peer.ipv6").write(edit memory, 0, [u8(0xff); 16])
  layout.copy_record(edit memory, second, 0)
  Console.print("The copy is equal: {layout.equal(memory, 0, memory, second)}")
  Console.print("Every guard is intact: {layout.is_intact(memory, 0, 3)}")

  strcpy(edit memory, second + place(layout, "user").offset, "bartholomew.jones")
  for damage in layout.scan(memory, 0, 3) { Console.print("After strcpy, {damage}") }
}
