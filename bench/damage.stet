// Scans large, damaged memories, and fails if a scan costs more than it should. Each run does one
// case, so that the process's peak memory is that case's.
import fieldguards { Damage, Layout, plan }
import unix { Process }
import ../shapes {
  Field, Shape, array, char, field, fixed, int32, int8, record, tagged_union, union,
}

type Case = wiped_tagged_union | wiped_plain_union | lone_guard | wide_record | wide_anywhere

data Missed { goal: Text }

Missed is Shown {
  fn text(self) -> Text { "missed: {@goal}" }
}

fn demand(is_met: Bool, goal: Str) {
  if not is_met { fail Missed { goal } }
}

// The CPU time and the peak memory of the process so far.
data Usage { time: Duration, megabytes: Int }

fn usage() -> Usage {
  :ok(user, system, peak) = Process.resource_usage() else panic("the system gives a usage")
  Usage { time: 1us * (user + system), megabytes: peak / 1_000_000 }
}

fn scan_all(layout: Layout, memory: [u8]) -> List<Damage> {
  layout.scan(memory, 0, memory.size / layout.size)
}

fn time_scan(layout: Layout, memory: [u8]) -> Duration {
  start = usage().time
  _ = scan_all(layout, memory)
  usage().time - start
}

fn best_time(layout: Layout, memory: [u8]) -> Duration {
  var best = 1h
  for _ in 0..3 { best = min(best, time_scan(layout, memory)) }
  best
}

fn mail_members() -> List<Field> {
  mail = record([
    field("from", array(char, 16)),
    field("to", array(char, 16)),
    field("text", array(char, 24)),
  ])

  List.filled_by(200, number => field("m{number}", mail))
}

fn scan_wiped(shape: Shape, count: Int, report_count: Int) {
  layout = plan(shape, 64)
  report = scan_all(layout, List.filled(count * layout.size, u8(0xff)))
  used = usage()
  Console.print("{report.size} reports in {used.time} and {used.megabytes} MB")
  demand(report.size == report_count, "{report_count} reports")
  demand(used.megabytes < 1000, "under 1 GB")
}

// Of 256 MB of records, only the last has a guard.
fn scan_lone_guard() {
  layout = plan(tagged_union(1, [field("text", array(char, 15)), field("flag", int8)]), 16)
  var memory = List.filled(1 << 28, u8(0))
  layout.initialize(edit memory, 0, 1 << 24)
  whole = layout.place("") else panic("the whole record is a place")
  whole.switch(edit memory, 268_435_440, "flag")
  demand(scan_all(layout, memory).is_empty(), "no report while it's intact")
  clean = best_time(layout, memory)
  before = usage().megabytes

  memory[268_435_442] = 0
  damaged = best_time(layout, memory)
  more = usage().megabytes - before
  Console.print("{clean} while it's intact, and then {damaged} and {more} MB more")
  expected = "the guard changed at 268435442, probably by an overrun of "
    + "text in the record at 268435424, or flag in the record at 268435440"
  demand(scan_all(layout, memory).map(damage => "{damage}") == [expected], expected)
  demand(more < 8, "no memory for the intact records")
  demand(damaged <= clean * 3, "at most three times the clean scan's time")
}

fn strings(count: Int) -> List<Field> {
  List.filled_by(count, number => field("f{number}", array(char, 15)))
}

// Both are 16 MB, with every guard changed.
fn scan_wide_record() {
  memory = List.filled(16_000_000, u8(0))
  (narrow, wide) = (plan(record(strings(10)), 160), plan(record(strings(10_000)), 160_000))
  compare_widths("strings", narrow, wide, memory)
  for layout in [narrow, wide] {
    report = scan_all(layout, memory)
    demand(report.size == 1_000_000, "1,000,000 reports")
    demand(report.sum(damage => damage.suspects.size) == 1_999_999, "1,999,999 suspects")
    demand(not report.any(damage => damage.has_other_suspects), "none left out")
  }
}

fn compare_widths(name: Str, narrow: Layout, wide: Layout, memory: [u8]) {
  // They take turns, so that a busy spell of the machine slows both.
  var narrow_time = 1h, wide_time = 1h
  for _ in 0..5 {
    narrow_time = min(narrow_time, time_scan(narrow, memory))
    wide_time = min(wide_time, time_scan(wide, memory))
  }

  Console.print("{name}: {narrow_time} if it's narrow, and {wide_time} if it's wide")
  demand(wide_time <= narrow_time * 3, "at most three times the narrow scan's time")
}

// What a wide record's fields are. Each has padding, so each is damaged by a wipe.
type Filling = scalars | records | arrays_of_records | tagged_unions

// Where the wide record is. A wipe with 0xff selects the `active_member`.
type Holder = top | fixed_record | field | element | plain_union | active_member | bad_tag

fn wide_shape(filling: Filling, holder: Holder, width: Int) -> Shape {
  pair = [field("a", int8), field("b", int32)]
  shape = match filling {
    :scalars => int8
    :records => record(pair)
    :arrays_of_records => array(record(pair), 2)
    :tagged_unions => tagged_union(1, pair)
  }

  fields = List.filled_by(width, number => field("f{number}", shape).aligned(4))
  inner = field("inner", record(fields))
  match holder {
    :top => record(fields)
    :fixed_record => fixed(fields)
    :field => record(pair + [inner])
    :element => array(record(fields), 2)
    :plain_union => union(pair + [inner])
    :active_member => tagged_union(1, pair + [inner.numbered(0xff)])
    :bad_tag => tagged_union(1, pair + [inner])
  }
}

fn scan_wide_anywhere() {
  memory = List.filled(400_000, u8(0xff))
  for filling in Filling.all {
    for holder in Holder.all {
      if filling is :tagged_unions and holder is :plain_union { continue }
      narrow = plan(wide_shape(filling, holder, 10), memory.size)
      wide = plan(wide_shape(filling, holder, 1000), memory.size)
      compare_widths("{filling}, {holder}", narrow, wide, memory)
    }
  }
}

fn main() {
  [name] = Env.args() else panic("give one of {Case.all}")
  match Case.from_name(name) else panic("give one of {Case.all}") {
    :wiped_tagged_union => scan_wiped(tagged_union(1, mail_members()), 300_000, 1_200_000)
    :wiped_plain_union => scan_wiped(union(mail_members()), 100_000, 100_000)
    :lone_guard => scan_lone_guard()
    :wide_record => scan_wide_record()
    :wide_anywhere => scan_wide_anywhere()
  }
}
