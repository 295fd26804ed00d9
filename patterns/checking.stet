// Finds the guard bytes that have changed.

part of patterns

// The bits that have changed in the byte at `offset` of the record at `at`, if it's a guard.
pub spec fn GuardMasks.flipped(self, memory: [u8], at: Size, offset: Int) -> u8 {
  opaque

  claim if result != 0 { @is_guard(offset) }

  byte = @expected(at, offset) else return 0
  byte ^ (memory.get(at + offset) else 0)
}

pub spec fn GuardMasks.has_changed(self, memory: [u8], at: Size) -> Bool {
  any offset in 0..@record_size { @flipped(memory, at, offset) != 0 }
}

// Whether the byte at `index` is a changed guard of a record from `start` up to `end`.
pub spec fn GuardMasks.is_changed_in(
  self,
  memory: [u8],
  start: Size,
  end: Size,
  index: Int,
) -> Bool {
  @expected_in(start, end, index) is some(byte) and memory.get(index) != byte
}

// The offset of the first record from `start` up to `end` that has a changed guard byte.
internal inline fn GuardMasks.first_damaged(self, memory: [u8], start: Size, end: Size) -> Size? {
  proved require @tiles(start, end), end <= memory.size
  claim every i in start..(result else end) { not @is_changed_in(memory, start, end, i) }
  claim if result is some(at) { @tiles(start, at) and at < end and @has_changed(memory, at) }

  // Most records have no stretch, and end well before the memory does, so every load is a whole
  // word.
  fast_end = if @stretches.is_empty() { min(end, memory.size - @record_size - 6) } else { start }
  var at = start
  while at < fast_end {
    invariant @tiles(start, at), at <= end
    invariant every i in start..at { not @is_changed_in(memory, start, end, i) }

    proof record_is_checked(self, memory, start, at, end)
    if @has_damaged_word(memory, at) { return at }
    at += @record_size
  }

  while at < end {
    invariant @tiles(start, at), at <= end
    invariant every i in start..at { not @is_changed_in(memory, start, end, i) }

    proof record_is_checked(self, memory, start, at, end)
    if @is_damaged(memory, at) { return at }
    at += @record_size
  }

  none
}

// The fast path of `is_damaged`.
inline fn GuardMasks.has_damaged_word(self, memory: [u8], at: Size) -> Bool {
  proved require @stretches.is_empty(), at + @record_size + 7 <= memory.size
  claim result == @has_changed(memory, at)

  stamp = record_stamp(@salt, at)
  var damage: u64 = 0
  for index, word in @words {
    invariant (damage != 0) == any offset in 0..@record_size {
      are_masked(@words[..index], offset) and @flipped(memory, at, offset) != 0
    }

    found = memory.load_le64(at + word.offset)
    proof damage_is_exact(self, memory, at, word, found)
    damage |= word.damage(found, stamp)
  }

  damage != 0
}

fn GuardMasks.is_damaged(self, memory: [u8], at: Size) -> Bool {
  claim result == @has_changed(memory, at)

  stamp = record_stamp(@salt, at)
  var damage: u64 = 0
  var progress: ProofOnly<Progress> = proof_only(Progress {})
  @each_word(edit progress, word => {
    invariant (damage != 0) == any offset in 0..@record_size {
      @is_done(progress, offset) and @flipped(memory, at, offset) != 0
    }

    found = load(memory, at + word.offset)
    proof damage_is_exact(self, memory, at, word, found)
    damage |= word.damage(found, stamp)
  })

  damage != 0
}

pub spec fn are_in_order(bytes: [ChangedByte]) -> Bool {
  every i in 0..bytes.size {
    every j in 0..i { bytes[j].offset < bytes[i].offset }
  }
}

// Whether this truly describes a changed guard byte that should hold `expected`.
pub spec fn ChangedByte.is_true(self, memory: [u8], expected: u8?) -> Bool {
  expected == @expected and memory.get(@offset) == @found and @found != @expected
}

// Each changed guard byte of one record, in order.
pub fn GuardMasks.changed_bytes(self, memory: [u8], at: Size) -> List<ChangedByte> {
  claim every byte in result { byte.is_true(memory, @expected(at, byte.offset - at)) }
  claim every offset in 0..@record_size {
    if @flipped(memory, at, offset) != 0 {
      any byte in result { byte.offset == at + offset }
    }
  }

  claim are_in_order(result)

  stamp = record_stamp(@salt, at)
  var changed = List<ChangedByte>()
  var progress: ProofOnly<Progress> = proof_only(Progress {})
  @each_word(edit progress, word => {
    // The changed bytes of the words so far are listed.
    invariant @are_listed(changed, memory, at, offset => @is_done(progress, offset))

    found = load(memory, at + word.offset)
    damage = word.damage(found, stamp)
    proof damage_is_exact(self, memory, at, word, found)
    for lane, flipped in damage.le_bytes() {
      invariant @are_listed(
        changed,
        memory,
        at,
        offset => @is_done(progress, offset) or (word.has(offset) and offset < word.offset + lane),
      )

      prove flipped == @flipped(memory, at, word.offset + lane) by {
        prove flipped == byte_of(damage, lane)
      }

      if flipped == 0 { continue }
      offset = at + word.offset + lane
      changed.push(ChangedByte {
        offset,
        expected: memory[offset] ^ flipped,
        found: memory[offset],
      })

      proof flip_is_undone(self, memory, at, word.offset + lane)
    }
  })

  changed.sort_by(byte => byte.offset)
  changed
}
