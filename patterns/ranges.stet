// Sets and checks any range of a record's bytes, for guards that come and go with a tagged union's
// members. A byte's pattern is the same whichever member makes it a guard.

part of patterns

// What each byte of the record at `at` holds while it's a guard.
pub type Pattern { pub readonly at: Size, stamp: u64 }

pub inline fn Pattern.new(salt: u64, at: Size) -> Pattern {
  Pattern { at, stamp: record_stamp(salt, at) }
}

pub spec fn Pattern.expected(self, offset: Int) -> u8 {
  opaque

  claim if 0 <= offset <= max_size { stands_out(result, offset) } by {
    pattern_stands_out(word_at(offset - offset % 8, 0), @stamp, offset % 8)
  }

  if not 0 <= offset <= max_size { return 0 }
  lane = offset % 8
  byte_of(word_at(offset - lane, 0).pattern(@stamp), lane)
}

pub inline fn Pattern.byte(self, offset: Size) -> u8 {
  claim result == @expected(offset)

  u8.wrap(word_at(offset & ~7, 0).pattern(@stamp) >> (8 * (offset & 7)))
}

// The word at `offset`, with a mask for its bytes from `start` up to `end`.
inline fn word_within(offset: Size, start: Size, end: Size) -> Word {
  proved require offset % 8 == 0, start < end, start - 8 < offset < end
  claim result.offset == offset, result.is_sound()
  claim every lane in 0..8 {
    byte_of(result.mask, lane) == if start <= offset + lane < end { 0xff } else { 0 }
  }

  word_at(offset, byte_mask(max(start - offset, 0), min(end - offset, 8)))
}

internal inline fn Pattern.set(self, edit record: [u8], start: Size, end: Size) {
  proved require start < end <= record.size
  claim every i in 0..record.size {
    record[i] == if start <= i < end { @expected(i) } else { (old record)[i] }
  }

  var offset = start & ~7
  while offset < end {
    invariant every i in 0..record.size {
      record[i] == if start <= i < min(offset, end) { @expected(i) } else { (old record)[i] }
    }

    word = word_within(offset, start, end)
    proof word_is_expected(self, word)
    store(edit record, offset, word.armed(load(record, offset), @stamp))
    offset += 8
  }
}

// Whether the bytes from `start` up to `end` are as `set` leaves them.
internal inline fn Pattern.is_set(self, record: [u8], start: Size, end: Size) -> Bool {
  proved require start < end <= record.size
  claim result == every i in start..end { record[i] == @expected(i) }

  var offset = start & ~7
  while offset < end {
    word = word_within(offset, start, end)
    found = load(record, offset)
    proof word_is_checked(self, word, found, record, start, end)
    if word.damage(found, @stamp) != 0 { return false }
    offset += 8
  }

  true
}

// Changes the bytes from one pattern to this one. They end up as far from it as they were from
// that.
internal inline fn Pattern.rearm(
  self,
  edit record: [u8],
  start: Size,
  end: Size,
  earlier: Pattern,
) {
  proved require start < end <= record.size
  claim every i in 0..record.size {
    record[i]
      == if start <= i < end { (old record)[i] ^ @shift(earlier, i) } else { (old record)[i] }
  }

  var offset = start & ~7
  while offset < end {
    invariant every i in 0..record.size {
      record[i]
        == if start <= i < min(offset, end) {
          (old record)[i] ^ @shift(earlier, i)
        } else {
          (old record)[i]
        }
    }

    word = word_within(offset, start, end)
    found = load(record, offset)
    proof word_is_rearmed(self, earlier, word, found)
    store(edit record, offset, word.rearmed(found, earlier.stamp, @stamp))
    offset += 8
  }
}

// The bits in which two patterns differ.
pub spec fn Pattern.shift(self, earlier: Pattern, offset: Int) -> u8 {
  @expected(offset) ^ earlier.expected(offset)
}
