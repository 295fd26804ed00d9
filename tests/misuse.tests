// A call that would reach outside its records has to panic, and not damage a guard or a neighbor.
import fieldguards { Layout, plan }
import sim
import tasks
import ../shapes { array, char, field, record, tagged_union }
import ./helpers { fresh, place_of }

// This is 10 bytes. Its last 3 are a guard, so a call could stay in the memory when the record
// doesn't.
fn pair() -> Layout {
  plan(record([field("a", array(char, 2)), field("b", array(char, 2))]), 10, guard_size: 3)
}

type Call =
  | initialize
  | arm
  | is_intact
  | scan
  | copy_to
  | copy_from
  | copy_across_to
  | copy_across_from
  | move_to
  | move_from
  | move_across_to
  | move_across_from
  | equal_first
  | equal_second
  | compare_first
  | compare_second
  | write
  | read

// Makes a call on 40 bytes. One of its records is at `at`, and any other is at 10.
fn make(call: Call, at: Int) {
  layout = pair()
  other = fresh(layout, 4)
  var memory = fresh(layout, 4)
  match call {
    :initialize => layout.initialize(edit memory, at)
    :arm => layout.arm(edit memory, at)
    :is_intact => _ = layout.is_intact(memory, at)
    :scan => _ = layout.scan(memory, at)
    :copy_to => layout.copy_record(edit memory, at, 10)
    :copy_from => layout.copy_record(edit memory, 10, at)
    :copy_across_to => layout.copy_record_from(edit memory, at, other, 10)
    :copy_across_from => layout.copy_record_from(edit memory, 10, other, at)
    :move_to => layout.move_records(edit memory, at, 10)
    :move_from => layout.move_records(edit memory, 10, at)
    :move_across_to => layout.move_records_from(edit memory, at, other, 10)
    :move_across_from => layout.move_records_from(edit memory, 10, other, at)
    :equal_first => _ = layout.equal(memory, at, other, 10)
    :equal_second => _ = layout.equal(memory, 10, other, at)
    :compare_first => _ = layout.compare(memory, at, other, 10)
    :compare_second => _ = layout.compare(memory, 10, other, at)
    :write => place_of(layout, "b").write(edit memory, at, "x")
    :read => _ = place_of(layout, "b").read(memory, at)
  }
}

fn panics<E: Copy + Owned>(call: fn() fails E) -> Bool fails E {
  sim.allow_panics(1)
  tasks.isolated(() => call()) catch tasks.StopReport(_) { return true }
  false
}

test "a record that sticks out of the memory by one byte is a panic" {
  call = each(Call.all)
  expect [-1, 0, 30, 31].map(at => panics(() => make(call, at))) == [true, false, false, true]
}

test "a copy between records that partly overlap is a panic" {
  at = each(0..=20)
  call = each(Call.copy_to, :copy_from)
  expect panics(() => make(call, at)) == (at is not 0 | 10 | 20)
}

type TaggedCall = switch | active_member | guards_now

// Its last 3 bytes of 10 are a guard here too.
fn make_tagged(call: TaggedCall, at: Int) {
  layout = plan(tagged_union(1, [field("a", array(char, 6))]), 10, guard_size: 3)
  var memory = fresh(layout, 4)
  match call {
    :switch => place_of(layout, "").switch(edit memory, at, "a")
    :active_member => _ = place_of(layout, "").active_member(memory, at)
    :guards_now => _ = layout.guards_now(memory, at)
  }
}

test "the calls on a tagged union check that its record is in the memory too" {
  call = each(TaggedCall.all)
  expect [-1, 0, 30, 31].map(at => panics(() => make_tagged(call, at)))
    == [true, false, false, true]
}
