// The terms and lemmas that only the proofs about patterns use.

part of patterns

// Whether a word's mask has just the guards among its 8 bytes.
spec fn GuardMasks.has_word(self, word: Word) -> Bool {
  opaque
  word.is_sound()
    and word.offset < @record_size
    and every offset in word.offset..word.offset + 8 { word.has(offset) == @is_guard(offset) }
}

// How far `each_word` has got through the words and through the stretches, as offsets.
spec data Progress { words: Int = 0, stretches: Int = 0 }

spec fn GuardMasks.is_done(self, progress: Progress, offset: Int) -> Bool {
  opaque
  (are_masked(@words, offset) and offset < progress.words)
    or (covers(@stretches, offset) and offset < progress.stretches)
}

// The bits by which a guard byte's value differs between a record's two places. It's 0 for a field.
spec fn GuardMasks.shift(self, at: Size, old_at: Size, offset: Int) -> u8 {
  (@expected(at, offset) else 0) ^ (@expected(old_at, offset) else 0)
}

// The same, for the byte at `index` and any record from `start` up to `end`.
spec fn GuardMasks.shift_in(self, start: Size, end: Size, old_start: Size, index: Int) -> u8 {
  require 0 <= old_start + (end - start) <= max_size

  (@expected_in(start, end, index) else 0)
    ^ (@expected_in(old_start, old_start + (end - start), old_start + (index - start)) else 0)
}

// Whether the list has each changed guard byte of a record that `is_seen` allows, once, and no
// other.
spec fn GuardMasks.are_listed(
  self,
  changed: [ChangedByte],
  memory: [u8],
  at: Size,
  is_seen: fn(Int) -> Bool,
) -> Bool {
  every byte in changed {
    is_seen(byte.offset - at) and byte.is_true(memory, @expected(at, byte.offset - at))
  }
    and every offset in 0..@record_size {
      if is_seen(offset) and @flipped(memory, at, offset) != 0 {
        any byte in changed { byte.offset == at + offset }
      }
    }
    and every i in 0..changed.size {
      every j in 0..i { changed[j].offset != changed[i].offset }
    }
}

// Whether the list has each changed guard byte before `limit`, in order, and no other. The records
// lie from `start` up to `end`.
pub spec fn GuardMasks.are_listed_in(
  self,
  bytes: [ChangedByte],
  memory: [u8],
  start: Size,
  end: Size,
  limit: Int,
) -> Bool {
  are_in_order(bytes)
    and every byte in bytes {
      byte.offset < limit and byte.is_true(memory, @expected_in(start, end, byte.offset))
    }
    and every i in start..limit {
      if @is_changed_in(memory, start, end, i) {
        any byte in bytes { byte.offset == i }
      }
    }
}

proof fn bytes_combine(a: u64, b: u64) {
  claim every lane in 0..8 {
    byte_of(a | b, lane) == (byte_of(a, lane) | byte_of(b, lane))
  }
}

// Whether going from `before` to `after` is a first visit to one word.
spec fn GuardMasks.is_step(self, before: Progress, word: Word, after: Progress) -> Bool {
  @has_word(word) and every offset: Int {
    if word.has(offset) {
      not @is_done(before, offset) and @is_done(after, offset)
    } else {
      @is_done(after, offset) == @is_done(before, offset)
    }
  }
}

proof fn stretch_word_is_next(masks: GuardMasks, before: Progress, index: Int, offset: Size) {
  spec stretches = masks.stretches

  require 0 <= index < stretches.size, offset % 8 == 0
  require stretches[index].offset <= offset < stretches[index].offset + stretches[index].size
  require before.stretches <= offset,
    every other in before.stretches..offset { not covers(stretches, other) }

  claim masks.is_step(before, word_at(offset, u64.max_value()), Progress {
    ..before,
    stretches: offset + 8,
  })
}

// The record at `at` ends by `end`, and a run of records expects of it what it would alone.
pub proof fn record_is_next(masks: GuardMasks, start: Size, at: Size, end: Size) {
  spec next = at + masks.record_size

  require masks.tiles(start, at), masks.tiles(start, end), at < end

  claim next <= end, masks.tiles(start, next), masks.tiles(next, end)
  claim every index in at..next {
    masks.expected_in(start, end, index) == masks.expected(at, index - at)
  }
}

proof fn word_has_pattern(masks: GuardMasks, at: Size, word: Word) {
  require masks.has_word(word)
  claim every lane in 0..8 {
    if byte_of(word.mask, lane) == 0 {
      masks.expected(at, word.offset + lane) is none
    } else {
      byte_of(word.mask, lane) == 0xff
        and masks.expected(at, word.offset + lane)
          == byte_of(word.pattern(record_stamp(masks.salt, at)), lane)
    }
  }
}

// A word's damage has the flipped bits of each of its guard bytes.
proof fn damage_is_exact(masks: GuardMasks, memory: [u8], at: Size, word: Word, found: u64) {
  require masks.has_word(word)
  require every lane in 0..8 {
    byte_of(found, lane) == (memory.get(at + word.offset + lane) else 0)
  }

  spec stamp = record_stamp(masks.salt, at)
  spec damage = word.damage(found, stamp)
  claim every lane in 0..8 {
    byte_of(damage, lane) == masks.flipped(memory, at, word.offset + lane)
  }

  claim (damage != 0) == any offset in 0..masks.record_size {
    word.has(offset) and masks.flipped(memory, at, offset) != 0
  }

  claim every lane in 0..8 {
    if byte_of(damage, lane) != 0 { word.has(word.offset + lane) }
  }

  word_has_pattern(masks, at, word)
  damage_by_bytes(word, found, stamp)
}

proof fn damage_by_bytes(word: Word, found: u64, stamp: u64) {
  spec damage = word.damage(found, stamp)
  claim (damage != 0) == any lane in 0..8 { byte_of(damage, lane) != 0 }
  claim every lane in 0..8 {
    byte_of(damage, lane)
      == ((byte_of(found, lane) ^ byte_of(word.pattern(stamp), lane)) & byte_of(word.mask, lane))
  }
}

pub proof fn record_is_checked(masks: GuardMasks, memory: [u8], start: Size, at: Size, end: Size) {
  spec next = at + masks.record_size

  require masks.tiles(start, at), masks.tiles(start, end), at < end <= memory.size

  claim next <= end, masks.tiles(start, next), masks.tiles(next, end)
  claim every i in at..next {
    masks.is_changed_in(memory, start, end, i) == (masks.flipped(memory, at, i - at) != 0)
  }

  record_is_next(masks, start, at, end)
}

proof fn flip_is_undone(masks: GuardMasks, memory: [u8], at: Size, offset: Int) {
  spec flipped = masks.flipped(memory, at, offset)

  require flipped != 0, 0 <= at + offset < memory.size

  claim masks.expected(at, offset) == (memory[at + offset] ^ flipped)
  claim (memory[at + offset] ^ flipped) != memory[at + offset]
}

pub proof fn tiles_join(masks: GuardMasks, start: Size, middle: Size, end: Size) {
  require masks.tiles(start, middle), masks.tiles(middle, end)
  claim masks.tiles(start, end)
}

// Starting at a later record doesn't change what the guards from there on should hold.
pub proof fn skips_records(masks: GuardMasks, start: Size, next: Size, end: Size) {
  require masks.tiles(start, next)
  claim every i in next..end {
    masks.expected_in(next, end, i) == masks.expected_in(start, end, i)
  }
}

proof fn record_is_shifted(masks: GuardMasks, start: Size, at: Size, end: Size, old_start: Size) {
  spec next = at + masks.record_size
  spec old_at = old_start + (at - start)

  require masks.tiles(start, at), masks.tiles(start, end), at < end
  require old_start + (end - start) <= max_size

  claim next <= end, masks.tiles(start, next)
  claim every i in at..next {
    masks.shift_in(start, end, old_start, i) == masks.shift(at, old_at, i - at)
  }
}

proof fn word_is_shifted(masks: GuardMasks, at: Size, old_at: Size, word: Word, found: u64) {
  require masks.has_word(word)

  spec old_stamp = record_stamp(masks.salt, old_at)
  spec stamp = record_stamp(masks.salt, at)
  claim every lane in 0..8 {
    byte_of(word.rearmed(found, old_stamp, stamp), lane)
      == if word.has(word.offset + lane) {
        byte_of(found, lane) ^ masks.shift(at, old_at, word.offset + lane)
      } else {
        byte_of(found, lane)
      }
  }

  word_has_pattern(masks, at, word)
  word_has_pattern(masks, old_at, word)
}

proof fn word_is_expected(pattern: Pattern, word: Word) {
  require word.is_sound(), word.offset < max_size
  claim every lane in 0..8 {
    pattern.expected(word.offset + lane) == byte_of(word.pattern(pattern.stamp), lane)
  }
}

proof fn word_is_checked(
  pattern: Pattern,
  word: Word,
  found: u64,
  record: [u8],
  start: Int,
  end: Int,
) {
  require word.is_sound(), word.offset < max_size, 0 <= start, end <= record.size
  require every lane in 0..8 {
    byte_of(found, lane) == (record.get(word.offset + lane) else 0)
  }

  require every lane in 0..8 {
    byte_of(word.mask, lane) == if start <= word.offset + lane < end { 0xff } else { 0 }
  }

  claim (word.damage(found, pattern.stamp) == 0)
    == every i in max(start, word.offset)..min(end, word.offset + 8) {
      record[i] == pattern.expected(i)
    }

  damage_by_bytes(word, found, pattern.stamp)
  prove every i in word.offset..word.offset + 8 {
    (byte_of(word.damage(found, pattern.stamp), i - word.offset) != 0)
      == (start <= i < end and record[i] != pattern.expected(i))
  } by {
    lane_is_checked(word, found, pattern.stamp, i - word.offset)
  }
}

proof fn lane_is_checked(word: Word, found: u64, stamp: u64, lane: Int) {
  require 0 <= lane < 8, byte_of(word.mask, lane) is 0 | 0xff
  claim (byte_of(word.damage(found, stamp), lane) != 0)
    == (byte_of(word.mask, lane) != 0
      and byte_of(found, lane) != byte_of(word.pattern(stamp), lane))
}

proof fn word_is_rearmed(pattern: Pattern, earlier: Pattern, word: Word, found: u64) {
  require word.is_sound(), word.offset < max_size
  claim every lane in 0..8 {
    byte_of(word.rearmed(found, earlier.stamp, pattern.stamp), lane)
      == if byte_of(word.mask, lane) == 0 {
        byte_of(found, lane)
      } else {
        byte_of(found, lane) ^ pattern.shift(earlier, word.offset + lane)
      }
  }

  word_is_expected(pattern, word)
  word_is_expected(earlier, word)

  // Without this, the proof takes a long search.
  prove every lane in 0..8 {
    change = byte_of(word.pattern(pattern.stamp), lane) ^ byte_of(word.pattern(earlier.stamp), lane)
    pattern.shift(earlier, word.offset + lane) == change
  }
}

proof fn pattern_stands_out(word: Word, stamp: u64, lane: Int) {
  require 0 <= lane < 8
  claim stands_out(byte_of(word.pattern(stamp), lane), lane)
}
