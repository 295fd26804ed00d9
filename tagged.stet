// Works on one record that has tagged unions, a run at a time.

import ./patterns { Pattern }
import ./runs { Region }
import ./spans { Span }

// Sets the active members' guards.
internal fn arm(region: Region, edit record: [u8], pattern: Pattern) {
  var offset = 0
  while offset < region.size {
    run = region.run_at(record, offset)
    if run.role is :guard { pattern.set(edit record, run.start, run.end) }
    offset = run.end
  }
}

// Whether every tag names a member, and every guard is as it was set.
internal fn is_intact(region: Region, record: [u8], pattern: Pattern) -> Bool {
  var offset = 0
  while offset < region.size {
    run = region.run_at(record, offset)
    if run.is_bad_tag(record) { return false }
    if run.role is :guard and not pattern.is_set(record, run.start, run.end) { return false }
    offset = run.end
  }

  true
}

// The record's guards, in order. Any that touch are joined.
internal fn guards(region: Region, record: [u8]) -> List<Span> {
  var found = List<Span>(), offset = 0
  while offset < region.size {
    run = region.run_at(record, offset)
    if run.role is :guard {
      if edit found.last() is some(last) and last.end() == run.start {
        last.size += run.end - run.start
      } else {
        found.push(Span { offset: run.start, size: run.end - run.start })
      }
    }

    offset = run.end
  }

  found
}
