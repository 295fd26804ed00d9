// The terms and lemmas that only the proofs about records with tagged unions use.

part of tagged_records

// What a byte that was copied from `old_start` holds once its guards are updated.
pub spec fn TaggedRecords.rearmed(
  self,
  memory: [u8],
  start: Size,
  end: Size,
  old_start: Size,
  index: Int,
) -> u8 {
  byte = memory.get(index) else 0
  if @role_in(memory, start, end, index) != Role.guard { return byte }
  byte ^ (@pattern_in(start, index) ^ @pattern_in(old_start, old_start + (index - start)))
}

// Whether the list has each changed guard byte before `limit`, in order, and no other.
pub spec fn TaggedRecords.are_listed(
  self,
  bytes: [patterns.ChangedByte],
  memory: [u8],
  start: Size,
  end: Size,
  limit: Int,
) -> Bool {
  are_in_order(bytes)
    and every byte in bytes {
      byte.offset < limit and byte.is_true(memory, @expected_in(memory, start, end, byte.offset))
    }
    and every i in start..limit {
      if @is_changed_in(memory, start, end, i) {
        any byte in bytes { byte.offset == i }
      }
    }
}

proof fn record_has_pattern(records: TaggedRecords, start: Size, at: Size) {
  require start <= at, (at - start) % records.region.size == 0, at + records.region.size <= max_size
  claim every i in at..at + records.region.size {
    records.pattern_in(start, i) == records.pattern(at).expected(i - at)
  }
}

// The record at `at` ends by `end`, and a run of records makes of it what it would alone.
pub proof fn record_is_next(
  records: TaggedRecords,
  memory: [u8],
  start: Size,
  at: Size,
  end: Size,
) {
  spec next = at + records.region.size

  require records.tiles(start, at), records.tiles(start, end), at < end <= memory.size

  claim next <= end, records.tiles(start, next), (at - start) % records.region.size == 0
  claim every i in at..next {
    records.role_in(memory, start, end, i) == records.region.role(memory[at..next], i - at)
  }

  claim every i in at..next {
    records.pattern_in(start, i) == records.pattern(at).expected(i - at)
  }
}

proof fn record_is_new(records: TaggedRecords, memory: [u8], start: Size, at: Size, end: Size) {
  spec size = records.region.size

  require records.tiles(start, at), records.tiles(start, end), at < end <= memory.size <= max_size
  require at + size <= end,
    every offset in 0..size {
      tagged.is_new(records.region, memory[at..at + size], records.pattern(at), offset, size)
    }

  claim every i in at..at + size { records.is_new_in(memory, start, end, i) }

  prove every i in at..at + size { records.is_new_in(memory, start, end, i) } by {
    regions.tag_has_role(records.region, memory[at..at + size], i - at)
  }
}

proof fn earlier_records_stay_new(
  records: TaggedRecords,
  a: [u8],
  b: [u8],
  start: Size,
  at: Size,
  end: Size,
) {
  require records.tiles(start, at), at <= end <= a.size, a.size == b.size
  require every i in start..at { a[i] == b[i] and records.is_new_in(a, start, end, i) }

  claim every i in start..at { records.is_new_in(b, start, end, i) }
}

proof fn record_is_checked(records: TaggedRecords, memory: [u8], start: Size, at: Size, end: Size) {
  spec next = at + records.region.size

  require records.tiles(start, at), records.tiles(start, end), at < end <= memory.size

  claim next <= end, records.tiles(start, next)
  claim (every i in at..next { not records.is_damaged_in(memory, start, end, i) })
    == every offset in 0..records.region.size {
      tagged.is_sound(records.region, memory[at..next], records.pattern(at), offset)
    }

  record_is_next(records, memory, start, at, end)
}

pub proof fn record_is_listed(
  records: TaggedRecords,
  earlier: [patterns.ChangedByte],
  changed: [patterns.ChangedByte],
  memory: [u8],
  start: Size,
  at: Size,
  end: Size,
) {
  spec next = at + records.region.size

  require records.tiles(start, at), records.tiles(start, end), at < end <= memory.size, next <= end
  require records.are_listed(earlier, memory, start, end, at)
  require tagged.are_listed(
    changed,
    records.region,
    memory[at..next],
    records.pattern(at),
    records.region.size,
  )

  claim records.are_listed(earlier + changed, memory, start, end, next)

  prove every i in at..next {
    records.expected_in(memory, start, end, i)
      == tagged.expected(records.region, memory[at..next], records.pattern(at), i - at)
  }
}

// Records that have the same tags have the same roles, wherever they are.
pub proof fn tags_decide(
  records: TaggedRecords,
  a: [u8],
  a_start: Size,
  b: [u8],
  b_start: Size,
  size: Size,
) {
  spec a_end = a_start + size
  spec b_end = b_start + size

  require records.tiles(a_start, a_end), a_end <= a.size <= max_size, b_end <= b.size <= max_size
  require every i in a_start..a_end {
    if records.role_in(a, a_start, a_end, i) != Role.guard { a[i] == b[b_start + (i - a_start)] }
  }

  claim every i in b_start..b_end {
    records.role_in(b, b_start, b_end, i)
      == records.role_in(a, a_start, a_end, a_start + (i - b_start))
  }

  prove every i in b_start..b_end {
    records.role_in(b, b_start, b_end, i)
      == records.role_in(a, a_start, a_end, a_start + (i - b_start))
  } by {
    spec shift = (i - b_start) - (i - b_start) % records.region.size
    spec a_at = a_start + shift
    spec b_at = b_start + shift
    spec own = records.region.size

    regions.tags_decide(records.region, a[a_at..a_at + own], b[b_at..b_at + own], own)
  }
}

// Copying records and then rearming them keeps their roles, their data and their flipped bits.
pub proof fn content_is_moved(
  records: TaggedRecords,
  source: [u8],
  from: Size,
  copied: [u8],
  moved: [u8],
  to: Size,
  size: Size,
) {
  spec end = to + size

  require records.tiles(to, end), from + size <= source.size <= max_size
  require end <= copied.size <= max_size, moved.size == copied.size
  require every i in to..end { copied[i] == source[from + (i - to)] }
  require every i in 0..moved.size { moved[i] == records.rearmed(copied, to, end, from, i) }

  claim every i in to..end {
    records.role_in(moved, to, end, i)
      == records.role_in(source, from, from + size, from + (i - to))
  }

  claim every i in to..end {
    j = from + (i - to)
    (moved[i] ^ (records.expected_in(moved, to, end, i) else 0))
      == (source[j] ^ (records.expected_in(source, from, from + size, j) else 0))
  }

  tags_decide(records, copied, to, moved, to, size)
  tags_decide(records, source, from, copied, to, size)
  prove every i in to..end {
    j = from + (i - to)
    (moved[i] ^ (records.expected_in(moved, to, end, i) else 0))
      == (source[j] ^ (records.expected_in(source, from, from + size, j) else 0))
  } by {
    shift_cancels(copied[i], records.pattern_in(to, i), records.pattern_in(from, from + (i - to)))
  }
}

proof fn shift_cancels(byte: u8, pattern: u8, earlier: u8) {
  claim ((byte ^ (pattern ^ earlier)) ^ pattern) == (byte ^ earlier)
}
