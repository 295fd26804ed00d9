// Which bytes are guards before any are inserted, and which arrays they guard.
import fieldguards { Layout, OverBudget, plan }
import ../shapes { array, char, field, fixed, int16, int32, int64, record, union }
import ./helpers { protections_of }
import ./sample_shapes { nested }

fn guards_of(layout: Layout) -> List<(Int, Int)> {
  layout.guards.map(guard => (guard.offset, guard.size))
}

test "padding between fields and after the last one becomes guards" {
  shape = record([field("a", array(char, 5)), field("b", int64), field("c", int16)])
  expect guards_of(plan(shape, 24)) == [(5, 3), (18, 6)]
}

test "each element's padding is a guard, and padding that touches is one guard" {
  item = record([field("id", int16), field("flag", char)])
  shape = record([field("items", array(item, 3)), field("total", int64)])
  expect guards_of(plan(shape, 24)) == [(3, 1), (7, 1), (11, 5)]
}

test "a union's guards are the bytes that are padding in every member" {
  wide = record([field("tag", char), field("value", int64)])
  narrow = record([field("tag", array(char, 3)), field("value", int32).aligned(8)])
  expect guards_of(plan(union([field("wide", wide), field("narrow", narrow)]), 16)) == [(3, 5)]
}

test "a huge array without padding costs nothing to plan" {
  expect plan(array(array(char, 1 << 20), 1 << 20), 1 << 40).guards.is_empty()
}

test "a budget below the plain size is refused" {
  budget = each(Int.min_value(), 0, 7)
  expect plan(int64, budget) fails OverBudget { plain_size: 8, .. }
}

test "an array that no padding follows is listed as unguarded" {
  layout =
    plan(record([field("a", array(char, 4)), field("b", array(char, 3)), field("c", int32)]), 12)
  expect protections_of(layout) == ["b padding 1", "a over_budget 0"]
  expect layout.unguarded().map(risk => risk.path) == ["a"]
}

test "an array is only guarded if it is in every element" {
  shape = record([field("rows", array(array(char, 3), 2)), field("size", int64)])
  expect protections_of(plan(shape, 16)) == ["rows[] over_budget 0", "rows padding 2"]
}

test "an array is unguarded if another member uses the byte after its last instance" {
  items = array(record([field("name", array(char, 2)).aligned(4)]), 2)
  late = record([field("a", char), field("b", array(char, 3)).aligned(4)])
  layout = plan(union([field("items", items), field("late", late)]), 8)
  expect guards_of(layout) == [(2, 2), (7, 1)]
  expect layout.unguarded().any(risk => risk.path == "items[].name")
}

test "an array that a union or a fixed record hems in is listed as immovable" {
  fields = [field("a", array(char, 4)), field("b", array(char, 8))]
  expect protections_of(plan(union(fields), 8)) == ["a immovable 0", "b over_budget 0"]
  expect protections_of(plan(fixed(fields), 12)) == ["a immovable 0", "b over_budget 0"]
}

test "a refused budget says how much is needed" {
  _ = plan(int64, 7) catch e {
    expect "{e}" == "the record needs 8 bytes, and its budget is 7"
    return
  }

  panic("the budget was accepted")
}

test "the room that a shorter member leaves is its padding" {
  layout = plan(nested(), 10)
  expect layout.size == 10
  expect protections_of(layout) == ["wide inserted 1", "inner.a padding 5", "inner.b padding 2"]
}
