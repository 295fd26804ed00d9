// Sets and checks any range of a record's bytes, for guards that come and go with a tagged union's
// members. A byte's pattern is the same whichever member makes it a guard.

part of patterns

// What each byte of the record at `at` holds while it's a guard.
pub type Pattern { pub readonly at: Size, tag: u64 }

pub inline fn Pattern.new(salt: u64, at: Size) -> Pattern {
  Pattern { at, tag: record_tag(salt, at) }
}

pub inline fn Pattern.byte(self, offset: Size) -> u8 {
  u8.wrap(word_at(offset & ~7, 0).pattern(@tag) >> (8 * (offset & 7)))
}

// The word at `offset`, with a mask for its bytes from `start` up to `end`.
inline fn word_within(offset: Size, start: Size, end: Size) -> Word {
  word_at(offset, byte_mask(max(start - offset, 0), min(end - offset, 8)))
}

pub inline fn Pattern.set(self, edit record: [u8], start: Size, end: Size) {
  var offset = start & ~7
  while offset < end {
    store(edit record, offset, word_within(offset, start, end).armed(load(record, offset), @tag))
    offset += 8
  }
}

// Whether the bytes from `start` up to `end` are as `set` leaves them.
pub inline fn Pattern.is_set(self, record: [u8], start: Size, end: Size) -> Bool {
  var offset = start & ~7
  while offset < end {
    if word_within(offset, start, end).damage(load(record, offset), @tag) != 0 { return false }
    offset += 8
  }

  true
}

// Changes the bytes from one pattern to this one. They end up as far from it as they were from
// that.
pub inline fn Pattern.replace(self, edit record: [u8], start: Size, end: Size, earlier: Pattern) {
  var offset = start & ~7
  while offset < end {
    word = word_within(offset, start, end)
    store(edit record, offset, word.retagged(load(record, offset), earlier.tag, @tag))
    offset += 8
  }
}
