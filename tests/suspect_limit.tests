// A report names eight suspects at most, and says when it left some out.
import fieldguards { Damage, plan }
import ../shapes { Field, array, char, field, int32, int8, record, tagged_union, union }
import ./helpers { fresh }

fn paths_of(damage: Damage) -> List<Text> { damage.suspects.map(suspect => suspect.path) }

fn leaves_others_out(damage: Damage) -> Bool {
  expect "{damage}".ends_with(", or others") == damage.has_other_suspects
  damage.has_other_suspects
}

// The report for an overrun of `z`, which comes after these unguarded arrays.
fn overrun_after(names: [Str]) -> Damage {
  unguarded = names.map(name => field(name, array(char, 4)))
  shape = record(unguarded + [field("z", array(char, 3)), field("n", int32)])
  layout = plan(shape, 4 * names.size + 8)
  var memory = fresh(layout, 1)
  memory[4 * names.size + 3] = 0
  [damage] = layout.scan(memory, 0) else panic("one guard is damaged")
  damage
}

test "of nine suspects, a report names the first eight, and says that there are others" {
  damage = overrun_after(["a", "b", "c", "d", "e", "f", "g", "h"])
  expect paths_of(damage) == ["z", "h", "g", "f", "e", "d", "c", "b"]
  expect "{damage}".ends_with("or b in the record at 0, or others")
}

test "of eight suspects, it leaves none out" {
  damage = overrun_after(["a", "b", "c", "d", "e", "f", "g"])
  expect paths_of(damage) == ["z", "g", "f", "e", "d", "c", "b", "a"]
  expect not leaves_others_out(damage)
}

test "a bad tag's report leaves out suspects as a guard's does" {
  arrays = ["a", "b", "c", "d", "e", "f", "g", "h", "i"].map(name => field(name, array(char, 4)))
  layout = plan(record(arrays + [field("v", tagged_union(1, [field("x", int8)]))]), 38)
  var memory = fresh(layout, 1)
  memory[36] = 7
  [damage] = layout.scan(memory, 0) else panic("only the tag is damaged")
  expect damage.guard.offset == 36 and damage.bad_tag == 7
  expect paths_of(damage) == ["i", "h", "g", "f", "e", "d", "c", "b"] and leaves_others_out(damage)
}

test "an overrun's origin counts toward the eight" {
  member_count = each(7, 8)
  names = ["a", "b", "c", "d", "e", "f", "g", "h"].first_items(member_count)
  layout = plan(tagged_union(1, names.map(name => field(name, array(char, 3)))), 5)
  [tag, guard] = layout.scan(List.filled(5, u8(0xff)), 0) else panic("there's a tag and a guard")
  expect tag.bad_tag == 255 and paths_of(tag) == [""] and not leaves_others_out(tag)
  expect guard.bytes.map(byte => byte.offset) == [4]
  expect paths_of(guard) == ["", "a", "b", "c", "d", "e", "f", "g"]
  expect leaves_others_out(guard) == (member_count == 8)
}

fn mail_members() -> List<Field> {
  mail = record([
    field("from", array(char, 16)),
    field("to", array(char, 16)),
    field("text", array(char, 24)),
  ])

  List.filled_by(200, number => field("m{number}", mail))
}

fn in_first_members(count: Int, name: Str) -> List<Text> {
  List.filled_by(count, number => "m{number}.{name}")
}

test "a wiped tagged union of 200 members has eight suspects for each guard" {
  layout = plan(tagged_union(1, mail_members()), 64)
  expect layout.size == 60
  report = layout.scan(List.filled(60, u8(0xff)), 0)
  expect report.map(damage => damage.guard.offset) == [0, 17, 34, 59]
  expect report[0].bad_tag == 255 and paths_of(report[0]) == [""]
  expect not leaves_others_out(report[0])
  for index, name in ["from", "to", "text"] {
    expect paths_of(report[index + 1]) == [Text()] + in_first_members(7, name)
    expect leaves_others_out(report[index + 1])
  }
}

test "so has a wiped plain union" {
  layout = plan(union(mail_members()), 64)
  expect layout.size == 57
  [damage] = layout.scan(List.filled(57, u8(0xff)), 0) else panic("there's one guard")
  expect damage.bytes.map(byte => byte.offset) == [56]
  expect paths_of(damage) == in_first_members(8, "text") and leaves_others_out(damage)
}
