// What a scan reports.

import ./patterns { ChangedByte }
import ./spans { Span }

pub const max_suspects = 8

// One damaged guard, or a tag that names no member. All of its offsets are from the start of the
// memory.
pub data Damage {
  record_at: Int,
  guard: Span,
  bytes: List<ChangedByte>,
  // The likeliest comes first, and there are from one to eight.
  suspects: List<Suspect>,
  // The number that the tag holds, if this is one. Then `guard` is where the tag lies, and `bytes`
  // is empty, since there's no telling what it should hold.
  bad_tag: Int? = none,
  // Whether there were more than eight suspects. The field that overran may be one of the rest.
  has_other_suspects: Bool = false,
}

// Makes the report of a guard, which has these changed bytes.
internal fn Damage.of_guard(
  record_at: Int,
  guard: Span,
  bytes: [ChangedByte],
  take lineup: Lineup,
) -> Damage {
  Lineup { suspects, has_others } = take lineup
  Damage { record_at, guard, bytes: copy bytes, suspects, has_other_suspects: has_others }
}

// Makes the report of a tag, which holds this number.
internal fn Damage.of_bad_tag(
  record_at: Int,
  tag: Span,
  number: Int,
  take lineup: Lineup,
) -> Damage {
  Lineup { suspects, has_others } = take lineup
  Damage {
    record_at,
    guard: tag,
    bytes: [],
    suspects,
    bad_tag: number,
    has_other_suspects: has_others,
  }
}

pub spec fn Damage.is_brief(self) -> Bool {
  are_distinct(@suspects)
    and if @has_other_suspects { @suspects.size == 8 } else { @suspects.size <= 8 }
}

spec fn are_distinct(suspects: [Suspect]) -> Bool {
  every i in 0..suspects.size {
    every j in 0..i { suspects[j] != suspects[i] }
  }
}

pub spec fn reported_bytes(report: [Damage]) -> [ChangedByte] {
  report.flat_map(damage => damage.bytes)
}

// A field such as "items[2].name". It may be in an earlier record than the guard.
pub data Suspect { record_at: Int, path: Text }

Suspect is Shown {
  fn text(self) -> Text {
    "{if @path.is_empty() { "" } else { "{@path} in " }}the record at {@record_at}"
  }
}

Damage is Shown {
  fn text(self) -> Text {
    offsets = @bytes.map(byte => "{byte.offset}").join(", ")
    names = @suspects.map(suspect => "{suspect}")
    what = match @bad_tag {
      some(number) => "the tag at {@guard.offset} changed to {number}, which names no member"
      none => "the guard changed at {offsets}"
    }

    others = if @has_other_suspects { ", or others" } else { "" }
    "{what}, probably by an overrun of {names.join(", or ")}{others}"
  }
}

// The suspects that a report names, which are the first that it's offered.
pub type Lineup { pub readonly suspects: List<Suspect> = [], pub readonly has_others: Bool = false }
  claim @suspects.size <= max_suspects, are_distinct(@suspects)
  claim if @has_others { @suspects.size == max_suspects }

pub fn Lineup.new() -> Lineup { Lineup {} }

pub fn Lineup.add(edit self, take suspect: Suspect) {
  if @suspects.has(suspect) { return }
  if @suspects.size < max_suspects { @suspects.push(suspect) } else { @has_others = true }
}
