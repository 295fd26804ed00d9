// The lemmas that the claims in patterns.stet rest on.

part of patterns

proof fn bytes_combine(a: u64, b: u64) {
  claim every lane in 0..8 {
    byte_of(a | b, lane) == (byte_of(a, lane) | byte_of(b, lane))
  }
}

// Whether going from `before` to `after` is a first visit to one word.
spec fn Patterns.is_step(self, before: Progress, word: Word, after: Progress) -> Bool {
  @has_word(word) and every offset: Int {
    if word.has(offset) {
      not @is_done(before, offset) and @is_done(after, offset)
    } else {
      @is_done(after, offset) == @is_done(before, offset)
    }
  }
}

proof fn word_is_next(patterns: Patterns, before: Progress, index: Int) {
  spec words = patterns.words

  require 0 <= index < words.size,
    before.words == if index == 0 { 0 } else { words[index - 1].offset + 8 }

  claim patterns.is_step(before, words[index], Progress {
    ..before,
    words: words[index].offset + 8,
  })
}

proof fn stretch_word_is_next(patterns: Patterns, before: Progress, index: Int, offset: Size) {
  spec stretches = patterns.stretches

  require 0 <= index < stretches.size, offset % 8 == 0
  require stretches[index].offset <= offset < stretches[index].offset + stretches[index].size
  require before.stretches <= offset,
    every other in before.stretches..offset { not covers(stretches, other) }

  claim patterns.is_step(before, word_at(patterns.seed, offset, u64.max_value()), Progress {
    ..before,
    stretches: offset + 8,
  })
}

// The record at `at` is whole, and its bytes are that record's guards and fields.
proof fn record_is_next(patterns: Patterns, start: Size, at: Size, end: Size) {
  spec next = at + patterns.record_size

  require patterns.tiles(start, at), patterns.tiles(start, end), at < end

  claim next <= end, patterns.tiles(start, next), patterns.tiles(at, end)
  claim every index in at..next {
    patterns.expected_in(start, end, index) == patterns.expected(at, index - at)
  }
}

proof fn word_has_pattern(patterns: Patterns, at: Size, word: Word) {
  require patterns.has_word(word)
  claim every lane in 0..8 {
    if byte_of(word.mask, lane) == 0 {
      patterns.expected(at, word.offset + lane) is none
    } else {
      byte_of(word.mask, lane) == 0xff
        and patterns.expected(at, word.offset + lane)
          == byte_of(word.pattern ^ position_bits(patterns.seed, at), lane)
    }
  }
}
