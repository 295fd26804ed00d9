// The lemmas that the claims in patterns.stet rest on.

part of patterns

proof fn bytes_combine(a: u64, b: u64) {
  claim every lane in 0..8 {
    byte_of(a | b, lane) == (byte_of(a, lane) | byte_of(b, lane))
  }
}

// Whether going from `before` to `after` is a first visit to one word.
spec fn Patterns.is_step(self, before: Progress, word: Word, after: Progress) -> Bool {
  @has_word(word) and every offset: Int {
    if word.has(offset) {
      not @is_done(before, offset) and @is_done(after, offset)
    } else {
      @is_done(after, offset) == @is_done(before, offset)
    }
  }
}

proof fn word_is_next(patterns: Patterns, before: Progress, index: Int) {
  spec words = patterns.words

  require 0 <= index < words.size,
    before.words == if index == 0 { 0 } else { words[index - 1].offset + 8 }

  claim patterns.is_step(before, words[index], Progress {
    ..before,
    words: words[index].offset + 8,
  })
}

proof fn stretch_word_is_next(patterns: Patterns, before: Progress, index: Int, offset: Size) {
  spec stretches = patterns.stretches

  require 0 <= index < stretches.size, offset % 8 == 0
  require stretches[index].offset <= offset < stretches[index].offset + stretches[index].size
  require before.stretches <= offset,
    every other in before.stretches..offset { not covers(stretches, other) }

  claim patterns.is_step(before, word_at(patterns.seed, offset, u64.max_value()), Progress {
    ..before,
    stretches: offset + 8,
  })
}

// The record at `at` is whole, and its bytes are that record's guards and fields.
pub proof fn record_is_next(patterns: Patterns, start: Size, at: Size, end: Size) {
  spec next = at + patterns.record_size

  require patterns.tiles(start, at), patterns.tiles(start, end), at < end

  claim next <= end, patterns.tiles(start, next), patterns.tiles(next, end)
  claim every index in at..next {
    patterns.expected_in(start, end, index) == patterns.expected(at, index - at)
  }
}

proof fn word_has_pattern(patterns: Patterns, at: Size, word: Word) {
  require patterns.has_word(word)
  claim every lane in 0..8 {
    if byte_of(word.mask, lane) == 0 {
      patterns.expected(at, word.offset + lane) is none
    } else {
      byte_of(word.mask, lane) == 0xff
        and patterns.expected(at, word.offset + lane)
          == byte_of(word.pattern ^ position_bits(patterns.seed, at), lane)
    }
  }
}

// A word's damage has the flipped bits of each of its guard bytes.
proof fn damage_is_exact(patterns: Patterns, memory: [u8], at: Size, word: Word, found: u64) {
  require patterns.has_word(word)
  require every lane in 0..8 {
    byte_of(found, lane) == (memory.get(at + word.offset + lane) else 0)
  }

  spec tag = position_bits(patterns.seed, at)
  spec damage = word.damage(found, tag)
  claim every lane in 0..8 {
    byte_of(damage, lane) == patterns.flipped(memory, at, word.offset + lane)
  }

  claim (damage != 0) == any offset in 0..patterns.record_size {
    word.has(offset) and patterns.flipped(memory, at, offset) != 0
  }

  claim every lane in 0..8 {
    if byte_of(damage, lane) != 0 { word.has(word.offset + lane) }
  }

  word_has_pattern(patterns, at, word)
  damage_by_bytes(word, found, tag)
}

proof fn damage_by_bytes(word: Word, found: u64, tag: u64) {
  spec damage = word.damage(found, tag)
  claim (damage != 0) == any lane in 0..8 { byte_of(damage, lane) != 0 }
  claim every lane in 0..8 {
    byte_of(damage, lane)
      == ((byte_of(found, lane) ^ byte_of(word.pattern ^ tag, lane)) & byte_of(word.mask, lane))
  }
}

pub proof fn record_is_checked(patterns: Patterns, memory: [u8], start: Size, at: Size, end: Size) {
  spec next = at + patterns.record_size

  require patterns.tiles(start, at), patterns.tiles(start, end), at < end <= memory.size

  claim next <= end, patterns.tiles(start, next), patterns.tiles(next, end)
  claim every i in at..next {
    patterns.is_changed_in(memory, start, end, i) == (patterns.flipped(memory, at, i - at) != 0)
  }

  record_is_next(patterns, start, at, end)
}

proof fn flip_is_undone(patterns: Patterns, memory: [u8], at: Size, offset: Int) {
  spec flipped = patterns.flipped(memory, at, offset)

  require flipped != 0, 0 <= at + offset < memory.size

  claim patterns.expected(at, offset) == (memory[at + offset] ^ flipped)
  claim (memory[at + offset] ^ flipped) != memory[at + offset]
}

pub proof fn tiles_join(patterns: Patterns, start: Size, middle: Size, end: Size) {
  require patterns.tiles(start, middle), patterns.tiles(middle, end)
  claim patterns.tiles(start, end)
}

// Starting at a later record doesn't change what the guards from there on should hold.
pub proof fn skips_records(patterns: Patterns, start: Size, next: Size, end: Size) {
  require patterns.tiles(start, next)
  claim every i in next..end {
    patterns.expected_in(next, end, i) == patterns.expected_in(start, end, i)
  }
}

proof fn record_is_shifted(patterns: Patterns, start: Size, at: Size, end: Size, old_start: Size) {
  spec next = at + patterns.record_size
  spec old_at = old_start + (at - start)

  require patterns.tiles(start, at), patterns.tiles(start, end), at < end
  require old_start + (end - start) <= max_size

  claim next <= end, patterns.tiles(start, next)
  claim every i in at..next {
    patterns.shift_in(start, end, old_start, i) == patterns.shift(at, old_at, i - at)
  }
}

proof fn word_is_shifted(patterns: Patterns, at: Size, old_at: Size, word: Word, found: u64) {
  require patterns.has_word(word)

  spec old_tag = position_bits(patterns.seed, old_at)
  spec tag = position_bits(patterns.seed, at)
  claim every lane in 0..8 {
    byte_of(word.retagged(found, old_tag, tag), lane)
      == if word.has(word.offset + lane) {
        byte_of(found, lane) ^ patterns.shift(at, old_at, word.offset + lane)
      } else {
        byte_of(found, lane)
      }
  }

  word_has_pattern(patterns, at, word)
  word_has_pattern(patterns, old_at, word)
}
