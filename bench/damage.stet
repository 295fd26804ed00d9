// Scans large, damaged memories, and fails if a scan costs more than it should. Each run does one
// case, so that the process's peak memory is that case's.
import fieldguards { Damage, Layout, plan }
import unix { Process }
import ../shapes { Field, Shape, array, char, field, record, tagged_union, union }

type Case = wiped_tagged_union | wiped_plain_union

data Missed { goal: Text }

Missed is Shown {
  fn text(self) -> Text { "missed: {@goal}" }
}

fn demand(is_met: Bool, goal: Str) {
  if not is_met { fail Missed { goal } }
}

// The CPU time and the peak memory of the process so far.
data Usage { time: Duration, megabytes: Int }

fn usage() -> Usage {
  :ok(user, system, peak) = Process.resource_usage() else panic("the system gives a usage")
  Usage { time: 1us * (user + system), megabytes: peak / 1_000_000 }
}

fn scan_all(layout: Layout, memory: [u8]) -> List<Damage> {
  layout.scan(memory, 0, memory.size / layout.size)
}

fn letters() -> List<Field> {
  letter = record([
    field("from", array(char, 16)),
    field("to", array(char, 16)),
    field("text", array(char, 24)),
  ])

  List.filled_by(200, number => field("m{number}", letter))
}

fn scan_wiped(shape: Shape, count: Int, report_count: Int) {
  layout = plan(shape, 64)
  report = scan_all(layout, List.filled(count * layout.size, u8(0xff)))
  used = usage()
  Console.print("{report.size} reports in {used.time} and {used.megabytes} MB")
  demand(report.size == report_count, "{report_count} reports")
  demand(used.megabytes < 1000, "under 1 GB")
}

fn main() {
  [name] = Env.args() else panic("give one of {Case.all}")
  match Case.from_name(name) else panic("give one of {Case.all}") {
    :wiped_tagged_union => scan_wiped(tagged_union(1, letters()), 300_000, 1_200_000)
    :wiped_plain_union => scan_wiped(union(letters()), 100_000, 100_000)
  }
}
