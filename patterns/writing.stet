// Arms guards, and rearms them after a move.

part of patterns

// Writes the guards of the records from `start` up to `end`, and leaves their fields alone.
internal fn GuardMasks.arm(self, edit memory: [u8], start: Size, end: Size) {
  proved require @tiles(start, end), end <= memory.size
  claim every i in 0..memory.size {
    memory[i] == (@expected_in(start, end, i) else (old memory)[i])
  }

  var at = start
  while at < end {
    invariant every i in 0..memory.size {
      memory[i]
        == if i < at { @expected_in(start, end, i) else (old memory)[i] } else { (old memory)[i] }
    }

    proof record_is_next(self, start, at, end)
    @arm_record(edit memory, at)
    at += @record_size
  }
}

inline fn GuardMasks.arm_record(self, edit memory: [u8], at: Size) {
  proved require at + @record_size <= memory.size
  claim every i in 0..memory.size { memory[i] == (@expected(at, i - at) else (old memory)[i]) }

  stamp = record_stamp(@salt, at)
  var progress: ProofOnly<Progress> = proof_only(Progress {})
  @each_word(edit progress, word => {
    invariant every i in 0..memory.size {
      memory[i]
        == if @is_done(progress, i - at) { @expected(at, i - at) else 0 } else { (old memory)[i] }
    }

    @arm_word(edit memory, at, word, stamp)
  })
}

inline fn GuardMasks.arm_word(self, edit memory: [u8], at: Size, word: Word, stamp: u64) {
  proved require @has_word(word), stamp == record_stamp(@salt, at)
  claim every i in 0..memory.size {
    if word.has(i - at) { memory[i] == @expected(at, i - at) } else { memory[i] == (old memory)[i] }
  }

  found = load(memory, at + word.offset)
  proof word_has_pattern(self, at, word)
  store(edit memory, at + word.offset, word.armed(found, stamp))
}

// Updates the guards of records whose bytes have been copied from `old_start`. Each guard ends up
// as far from its new pattern as it was from its old one, so damage is neither added nor lost.
internal fn GuardMasks.rearm(self, edit memory: [u8], start: Size, end: Size, old_start: Size) {
  proved require @tiles(start, end), end <= memory.size, old_start + (end - start) <= max_size
  spec old_end = old_start + (end - start)
  claim every i in 0..memory.size {
    if not start <= i < end { memory[i] == (old memory)[i] }
  }

  claim every i in start..end {
    (memory[i] ^ (@expected_in(start, end, i) else 0))
      == ((old memory)[i] ^ (@expected_in(old_start, old_end, old_start + (i - start)) else 0))
  }

  var at = start
  while at < end {
    invariant every i in 0..memory.size {
      memory[i]
        == if i < at {
          (old memory)[i] ^ @shift_in(start, end, old_start, i)
        } else {
          (old memory)[i]
        }
    }

    proof record_is_shifted(self, start, at, end, old_start)
    old_at = old_start + (at - start)
    if @stretches.is_empty() and at + @record_size + 7 <= memory.size {
      @rearm_words(edit memory, at, old_at)
    } else {
      @rearm_record(edit memory, at, old_at)
    }

    at += @record_size
  }
}

// The fast path of `rearm_record`, where every load and store is a whole word.
inline fn GuardMasks.rearm_words(self, edit memory: [u8], at: Size, old_at: Size) {
  proved require @stretches.is_empty(), at + @record_size + 7 <= memory.size
  claim every i in 0..memory.size { memory[i] == ((old memory)[i] ^ @shift(at, old_at, i - at)) }

  old_stamp = record_stamp(@salt, old_at)
  stamp = record_stamp(@salt, at)
  for index, word in @words {
    invariant every i in 0..memory.size {
      memory[i]
        == if are_masked(@words[..index], i - at) {
          (old memory)[i] ^ @shift(at, old_at, i - at)
        } else {
          (old memory)[i]
        }
    }

    prove every offset in word.offset..word.offset + 8 { not are_masked(@words[..index], offset) }
    spec before = memory
    found = memory.load_le64(at + word.offset)
    proof {
      loaded_word_has_bytes(memory, at + word.offset)
      word_is_shifted(self, at, old_at, word, found)
    }

    memory.store_le64(at + word.offset, word.rearmed(found, old_stamp, stamp))
    prove every i in 0..memory.size {
      memory[i] == if word.has(i - at) { before[i] ^ @shift(at, old_at, i - at) } else { before[i] }
    }
  }
}

inline fn GuardMasks.rearm_record(self, edit memory: [u8], at: Size, old_at: Size) {
  proved require at + @record_size <= memory.size
  claim every i in 0..memory.size { memory[i] == ((old memory)[i] ^ @shift(at, old_at, i - at)) }

  old_stamp = record_stamp(@salt, old_at)
  stamp = record_stamp(@salt, at)
  var progress: ProofOnly<Progress> = proof_only(Progress {})
  @each_word(edit progress, word => {
    invariant every i in 0..memory.size {
      memory[i]
        == if @is_done(progress, i - at) {
          (old memory)[i] ^ @shift(at, old_at, i - at)
        } else {
          (old memory)[i]
        }
    }

    found = load(memory, at + word.offset)
    proof word_is_shifted(self, at, old_at, word, found)
    store(edit memory, at + word.offset, word.rearmed(found, old_stamp, stamp))
  })
}
