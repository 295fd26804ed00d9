// What guards hold, and the loops that write and check them.
//
// A record is seen as 8-byte words from its start, and only the words that have a guard byte are
// visited. A word's pattern is a constant for its place in the record, XORed with a tag for the
// record's place in memory. So a scan computes one hash for each record, and not for each guard.

part lemmas/patterns

import ./spans { Span, are_apart, covers, lie_within }
import ./tree { max_size }

// A guard byte is 1xxxxx01 at an even offset in its record and 1xxxxx10 at an odd one. So it's
// never ASCII, 0 or 0xff, and never equals its neighbor.
const fixed_bits: u64 = 0x8281_8281_8281_8281
const varied_bits: u64 = 0x7c7c_7c7c_7c7c_7c7c

// `mask` has 0xff for each of the word's guard bytes.
data Word { offset: Size, mask: u64, pattern: u64 }

// The whole words in the middle of a long guard are kept as a stretch, and are worked out as
// they're visited. So the table grows with the number of guards, and not with their size.
pub type Patterns {
  pub readonly record_size: Size,
  seed: u64,
  words: List<Word>,
  stretches: List<Span>,
}
  claim @record_size > 0, are_sound(@words, @seed), are_apart(@stretches)
  claim every stretch in @stretches { stretch.offset % 8 == 0 and stretch.size % 8 == 0 }
  claim every word in @words {
    word.offset < @record_size and not covers(@stretches, word.offset)
  }
  claim lie_within(@stretches, @record_size)
  claim every offset: Int {
    if @is_guard(offset) { 0 <= offset < @record_size }
  }

// Whether the byte at `offset` in a record is in a mask or a stretch.
pub spec fn Patterns.is_guard(self, offset: Int) -> Bool {
  are_masked(@words, offset) or covers(@stretches, offset)
}

// What the byte at `offset` should hold in the record at `at`, or none if it isn't a guard.
pub spec fn Patterns.expected(self, at: Size, offset: Int) -> u8? {
  opaque

  claim (result is not none) == (0 <= offset < @record_size and @is_guard(offset))
  claim if result is some(byte) {
    0x80 <= byte < 0xff and (byte & 3) == if offset % 2 == 0 { 1 } else { 2 }
  } by {
    guard_bytes_stand_out(@seed, at, offset - offset % 8, 0, offset % 8)
  }

  if not (0 <= offset < @record_size and @is_guard(offset)) { return none }
  lane = offset % 8
  byte_of(word_at(@seed, offset - lane, 0).pattern ^ position_bits(@seed, at), lane)
}

// Whether a word's mask has just the guards among its 8 bytes.
spec fn Patterns.has_word(self, word: Word) -> Bool {
  opaque
  word.is_sound(@seed)
    and word.offset < @record_size
    and every offset in word.offset..word.offset + 8 { word.has(offset) == @is_guard(offset) }
}

spec fn are_masked(words: [Word], offset: Int) -> Bool {
  any word in words { word.has(offset) }
}

spec fn Word.has(self, offset: Int) -> Bool {
  @offset <= offset < @offset + 8 and byte_of(@mask, offset - @offset) != 0
}

// Whether a word is aligned, has its place's pattern, and masks only whole bytes.
spec fn Word.is_sound(self, seed: u64) -> Bool {
  @offset % 8 == 0
    and @pattern == word_at(seed, @offset, @mask).pattern
    and every lane in 0..8 { byte_of(@mask, lane) is 0 | 0xff }
}

spec fn are_sound(words: [Word], seed: u64) -> Bool {
  every i in 0..words.size {
    words[i].is_sound(seed) and every j in 0..i { words[j].offset < words[i].offset }
  }
}

const min_stretch_size = 128

// The offset is from the start of the memory, and not of the record.
pub data ChangedByte { offset: Int, expected: u8, found: u8 }

pub fn Patterns.new(guards: [Span], record_size: Size, seed: u64) -> Patterns {
  proved require record_size > 0, are_apart(guards), lie_within(guards, record_size)
  claim result.record_size == record_size
  claim every offset: Int { result.is_guard(offset) == covers(guards, offset) }

  var words = List<Word>(), stretches = List<Span>()
  for index, guard in guards {
    spec done = if index == 0 { 0 } else { guards[index - 1].offset + guards[index - 1].size }

    invariant are_sound(words, seed), are_apart(stretches), lie_within(stretches, done)
    invariant every stretch in stretches { stretch.offset % 8 == 0 and stretch.size % 8 == 0 }
    invariant every word in words { word.offset < done and not covers(stretches, word.offset) }

    // The guards so far are covered, and nothing else is.
    invariant every offset: Int {
      (are_masked(words, offset) or covers(stretches, offset)) == covers(guards[..index], offset)
    }

    whole_start = guard.offset.round_up(8)
    whole_end = guard.end() & ~7
    if whole_end - whole_start < min_stretch_size {
      add_words(edit words, seed, guard.offset, guard.end())
    } else {
      add_words(edit words, seed, guard.offset, whole_start)
      stretches.push(Span { offset: whole_start, size: whole_end - whole_start })
      add_words(edit words, seed, whole_end, guard.end())
    }
  }

  Patterns { record_size, seed, words, stretches }
}

// Masks the bytes from `start` up to `end`. The first of them may share the last word so far.
fn add_words(edit words: List<Word>, seed: u64, start: Size, end: Size) {
  proved require are_sound(words, seed), start <= end, every word in words { word.offset <= start }
  claim are_sound(words, seed)
  claim every offset: Int {
    are_masked(words, offset) == (are_masked(old words, offset) or start <= offset < end)
  }

  claim every word in words {
    start - 8 < word.offset < end or any earlier in old words { earlier.offset == word.offset }
  }

  var offset = start & ~7
  while offset < end {
    invariant offset % 8 == 0, start - 8 < offset, offset >= 0
    invariant are_sound(words, seed), every word in words { word.offset <= offset }
    invariant every byte: Int {
      are_masked(words, byte) == (are_masked(old words, byte) or start <= byte < min(offset, end))
    }

    mask = byte_mask(max(start - offset, 0), min(end - offset, 8))
    if edit words.last() is some(last) and last.offset == offset {
      proof bytes_combine(last.mask, mask)
      last.mask |= mask
    } else {
      words.push(word_at(seed, offset, mask))
    }

    offset += 8
  }
}

inline fn word_at(seed: u64, offset: Size, mask: u64) -> Word {
  Word { offset, mask, pattern: fixed_bits | position_bits(~seed, offset) }
}

// How far `each_word` has got through the words and through the stretches, as offsets.
spec data Progress { words: Int = 0, stretches: Int = 0 }

spec fn Patterns.is_done(self, progress: Progress, offset: Int) -> Bool {
  opaque
  (are_masked(@words, offset) and offset < progress.words)
    or (covers(@stretches, offset) and offset < progress.stretches)
}

// Visits each word that has a guard byte, once and in no particular order. `progress` lets a
// visitor's invariant say which bytes are done.
inline fn Patterns.each_word(self, edit progress: ProofOnly<Progress>, visit: fn(Word)) {
  proved require progress == Progress {}
  claim every offset: Int { @is_done(progress, offset) == @is_guard(offset) }

  prove every offset: Int { not @is_done(progress, offset) }
  for index, word in @words {
    invariant progress.stretches == 0
    invariant progress.words == if index == 0 { 0 } else { @words[index - 1].offset + 8 }

    spec next = Progress { ..progress, words: word.offset + 8 }
    prove @is_step(progress, word, next) by { word_is_next(self, progress, index) }
    visit(word)
    progress = proof_only(next)
  }

  for index, stretch in @stretches {
    spec start = if index == 0 {
      0
    } else {
      @stretches[index - 1].offset + @stretches[index - 1].size
    }

    invariant every word in @words { word.offset + 8 <= progress.words }
    invariant progress.stretches == start

    var offset = stretch.offset
    while offset < stretch.end() {
      invariant offset % 8 == 0, stretch.offset <= offset <= stretch.offset + stretch.size
      invariant progress.stretches == if offset == stretch.offset { start } else { offset }

      word = word_at(@seed, offset, u64.max_value())
      spec next = Progress { ..progress, stretches: offset + 8 }
      prove @is_step(progress, word, next) by {
        stretch_word_is_next(self, progress, index, offset)
      }

      visit(word)
      progress = proof_only(next)
      offset += 8
    }
  }
}

// Has 0xff in the bytes from `from` up to `to`.
fn byte_mask(from: Int, to: Int) -> u64 {
  require 0 <= from < to <= 8
  claim every lane in 0..8 {
    byte_of(result, lane) == if from <= lane < to { 0xff } else { 0 }
  }

  (u64.max_value() >> (64 - 8 * (to - from))) <<% (8 * from)
}

inline fn position_bits(seed: u64, offset: Size) -> u64 {
  first = (u64(offset) +% seed) *% 0x9e37_79b9_7f4a_7c15
  second = (first ^ (first >> 32)) *% 0xd6e8_feb8_6659_fd93
  (second ^ (second >> 32)) & varied_bits
}

// Whether whole records fill the bytes from `start` up to `end`.
pub spec fn Patterns.tiles(self, start: Int, end: Int) -> Bool {
  opaque

  claim if result { start <= end }

  start <= end and (end - start) % @record_size == 0
}

// What the memory should hold at `index`, if that's a guard of a record from `start` up to `end`.
pub spec fn Patterns.expected_in(self, start: Size, end: Size, index: Int) -> u8? {
  opaque

  claim if result is not none { start <= index < end }

  if not start <= index < end { return none }
  offset = (index - start) % @record_size
  @expected(index - offset, offset)
}

// Writes the guards of the records from `start` up to `end`, and leaves their fields alone.
pub fn Patterns.arm(self, edit memory: [u8], start: Size, end: Size) {
  proved require @tiles(start, end), end <= memory.size
  claim every i in 0..memory.size {
    memory[i] == (@expected_in(start, end, i) else (old memory)[i])
  }

  var at = start
  while at < end {
    invariant every i in 0..memory.size {
      memory[i]
        == if i < at { @expected_in(start, end, i) else (old memory)[i] } else { (old memory)[i] }
    }

    proof record_is_next(self, start, at, end)
    @arm_record(edit memory, at)
    at += @record_size
  }
}

inline fn Patterns.arm_record(self, edit memory: [u8], at: Size) {
  proved require at + @record_size <= memory.size
  claim every i in 0..memory.size { memory[i] == (@expected(at, i - at) else (old memory)[i]) }

  tag = position_bits(@seed, at)
  var progress: ProofOnly<Progress> = proof_only(Progress {})
  @each_word(edit progress, word => {
    invariant every i in 0..memory.size {
      memory[i]
        == if @is_done(progress, i - at) { @expected(at, i - at) else 0 } else { (old memory)[i] }
    }

    @arm_word(edit memory, at, word, tag)
  })
}

inline fn Patterns.arm_word(self, edit memory: [u8], at: Size, word: Word, tag: u64) {
  proved require @has_word(word), tag == position_bits(@seed, at)
  claim every i in 0..memory.size {
    if word.has(i - at) { memory[i] == @expected(at, i - at) } else { memory[i] == (old memory)[i] }
  }

  found = load(memory, at + word.offset)
  proof word_has_pattern(self, at, word)
  store(edit memory, at + word.offset, word.armed(found, tag))
}

// Updates the guards of records whose bytes have been copied from `old_start`. Each guard ends up
// as far from its new pattern as it was from its old one, so damage is neither added nor lost.
pub fn Patterns.retag(self, edit memory: [u8], start: Size, end: Size, old_start: Size) {
  proved require @tiles(start, end), end <= memory.size, old_start + (end - start) <= max_size
  spec old_end = old_start + (end - start)
  claim every i in 0..memory.size {
    if not start <= i < end { memory[i] == (old memory)[i] }
  }

  claim every i in start..end {
    (memory[i] ^ (@expected_in(start, end, i) else 0))
      == ((old memory)[i] ^ (@expected_in(old_start, old_end, old_start + (i - start)) else 0))
  }

  var at = start
  while at < end {
    invariant every i in 0..memory.size {
      memory[i]
        == if i < at {
          (old memory)[i] ^ @shift_in(start, end, old_start, i)
        } else {
          (old memory)[i]
        }
    }

    proof record_is_shifted(self, start, at, end, old_start)
    @retag_record(edit memory, at, old_start + (at - start))
    at += @record_size
  }
}

// The bits by which a guard byte's value differs between a record's two places. It's 0 for a field.
spec fn Patterns.shift(self, at: Size, old_at: Size, offset: Int) -> u8 {
  (@expected(at, offset) else 0) ^ (@expected(old_at, offset) else 0)
}

// The same, for the byte at `index` and any record from `start` up to `end`.
spec fn Patterns.shift_in(self, start: Size, end: Size, old_start: Size, index: Int) -> u8 {
  require 0 <= old_start + (end - start) <= max_size

  (@expected_in(start, end, index) else 0)
    ^ (@expected_in(old_start, old_start + (end - start), old_start + (index - start)) else 0)
}

inline fn Patterns.retag_record(self, edit memory: [u8], at: Size, old_at: Size) {
  proved require at + @record_size <= memory.size
  claim every i in 0..memory.size { memory[i] == ((old memory)[i] ^ @shift(at, old_at, i - at)) }

  old_tag = position_bits(@seed, old_at)
  tag = position_bits(@seed, at)
  var progress: ProofOnly<Progress> = proof_only(Progress {})
  @each_word(edit progress, word => {
    invariant every i in 0..memory.size {
      memory[i]
        == if @is_done(progress, i - at) {
          (old memory)[i] ^ @shift(at, old_at, i - at)
        } else {
          (old memory)[i]
        }
    }

    found = load(memory, at + word.offset)
    proof word_is_shifted(self, at, old_at, word, found)
    store(edit memory, at + word.offset, word.retagged(found, old_tag, tag))
  })
}

// The bits that have changed in the byte at `offset` of the record at `at`, if it's a guard.
pub spec fn Patterns.flipped(self, memory: [u8], at: Size, offset: Int) -> u8 {
  opaque

  claim if result != 0 { @is_guard(offset) }

  byte = @expected(at, offset) else return 0
  byte ^ (memory.get(at + offset) else 0)
}

pub spec fn Patterns.has_changed(self, memory: [u8], at: Size) -> Bool {
  any offset in 0..@record_size { @flipped(memory, at, offset) != 0 }
}

// Whether the byte at `index` is a changed guard of a record from `start` up to `end`.
pub spec fn Patterns.is_changed_in(self, memory: [u8], start: Size, end: Size, index: Int) -> Bool {
  @expected_in(start, end, index) is some(byte) and memory.get(index) != byte
}

// The offset of the first record from `start` up to `end` that has a changed guard byte.
pub inline fn Patterns.first_damaged(self, memory: [u8], start: Size, end: Size) -> Size? {
  proved require @tiles(start, end), end <= memory.size
  claim every i in start..(result else end) { not @is_changed_in(memory, start, end, i) }
  claim if result is some(at) { @tiles(start, at) and at < end and @has_changed(memory, at) }

  // Most records have no stretch, and end well before the memory does, so every load is a whole
  // word.
  fast_end = if @stretches.is_empty() { min(end, memory.size - @record_size - 6) } else { start }
  var at = start
  while at < fast_end {
    invariant @tiles(start, at), at <= end
    invariant every i in start..at { not @is_changed_in(memory, start, end, i) }

    proof record_is_checked(self, memory, start, at, end)
    if @has_damaged_word(memory, at) { return at }
    at += @record_size
  }

  while at < end {
    invariant @tiles(start, at), at <= end
    invariant every i in start..at { not @is_changed_in(memory, start, end, i) }

    proof record_is_checked(self, memory, start, at, end)
    if @is_damaged(memory, at) { return at }
    at += @record_size
  }

  none
}

// The fast path of `is_damaged`.
inline fn Patterns.has_damaged_word(self, memory: [u8], at: Size) -> Bool {
  proved require @stretches.is_empty(), at + @record_size + 7 <= memory.size
  claim result == @has_changed(memory, at)

  tag = position_bits(@seed, at)
  var damage: u64 = 0
  for index, word in @words {
    invariant (damage != 0) == any offset in 0..@record_size {
      are_masked(@words[..index], offset) and @flipped(memory, at, offset) != 0
    }

    found = memory.load_le64(at + word.offset)
    proof {
      loaded_word_has_bytes(memory, at + word.offset)
      damage_is_exact(self, memory, at, word, found)
    }

    damage |= word.damage(found, tag)
  }

  damage != 0
}

fn Patterns.is_damaged(self, memory: [u8], at: Size) -> Bool {
  claim result == @has_changed(memory, at)

  tag = position_bits(@seed, at)
  var damage: u64 = 0
  var progress: ProofOnly<Progress> = proof_only(Progress {})
  @each_word(edit progress, word => {
    invariant (damage != 0) == any offset in 0..@record_size {
      @is_done(progress, offset) and @flipped(memory, at, offset) != 0
    }

    found = load(memory, at + word.offset)
    proof damage_is_exact(self, memory, at, word, found)
    damage |= word.damage(found, tag)
  })

  damage != 0
}

pub spec fn are_in_order(bytes: [ChangedByte]) -> Bool {
  every i in 0..bytes.size {
    every j in 0..i { bytes[j].offset < bytes[i].offset }
  }
}

// Whether this truly describes a changed guard byte that should hold `expected`.
pub spec fn ChangedByte.is_true(self, memory: [u8], expected: u8?) -> Bool {
  expected == @expected and memory.get(@offset) == @found and @found != @expected
}

// Whether the list has each changed guard byte of a record that `is_seen` allows, once, and no
// other.
spec fn Patterns.are_listed(
  self,
  changed: [ChangedByte],
  memory: [u8],
  at: Size,
  is_seen: fn(Int) -> Bool,
) -> Bool {
  every byte in changed {
    is_seen(byte.offset - at) and byte.is_true(memory, @expected(at, byte.offset - at))
  }
    and every offset in 0..@record_size {
      if is_seen(offset) and @flipped(memory, at, offset) != 0 {
        any byte in changed { byte.offset == at + offset }
      }
    }
    and every i in 0..changed.size {
      every j in 0..i { changed[j].offset != changed[i].offset }
    }
}

// Each changed guard byte of one record, in order.
pub fn Patterns.changed_bytes(self, memory: [u8], at: Size) -> List<ChangedByte> {
  claim every byte in result { byte.is_true(memory, @expected(at, byte.offset - at)) }
  claim every offset in 0..@record_size {
    if @flipped(memory, at, offset) != 0 {
      any byte in result { byte.offset == at + offset }
    }
  }

  claim are_in_order(result)

  tag = position_bits(@seed, at)
  var changed = List<ChangedByte>()
  var progress: ProofOnly<Progress> = proof_only(Progress {})
  @each_word(edit progress, word => {
    // The changed bytes of the words so far are listed.
    invariant @are_listed(changed, memory, at, offset => @is_done(progress, offset))

    found = load(memory, at + word.offset)
    damage = word.damage(found, tag)
    proof damage_is_exact(self, memory, at, word, found)
    for lane, flipped in damage.le_bytes() {
      invariant @are_listed(
        changed,
        memory,
        at,
        offset => @is_done(progress, offset) or (word.has(offset) and offset < word.offset + lane),
      )

      prove flipped == @flipped(memory, at, word.offset + lane) by {
        prove flipped == byte_of(damage, lane)
      }

      if flipped == 0 { continue }
      offset = at + word.offset + lane
      changed.push(ChangedByte {
        offset,
        expected: memory[offset] ^ flipped,
        found: memory[offset],
      })

      proof flip_is_undone(self, memory, at, word.offset + lane)
    }
  })

  changed.sort_by(byte => byte.offset)
  changed
}

// The bits of the word's guards that aren't as they should be.
inline fn Word.damage(self, found: u64, tag: u64) -> u64 { (found ^ @pattern ^ tag) & @mask }

// Once a word is armed, its damage is exactly the guard bits that are flipped afterward.
inline fn Word.armed(self, found: u64, tag: u64) -> u64 {
  claim (result & ~@mask) == (found & ~@mask)
  claim every flipped: u64 { @damage(result ^ flipped, tag) == (flipped & @mask) }
  claim every lane in 0..8 {
    if byte_of(@mask, lane) == 0 {
      byte_of(result, lane) == byte_of(found, lane)
    } else if byte_of(@mask, lane) == 0xff {
      byte_of(result, lane) == byte_of(@pattern ^ tag, lane)
    }
  }

  found ^ @damage(found, tag)
}

inline fn Word.retagged(self, found: u64, old_tag: u64, tag: u64) -> u64 {
  claim (result & ~@mask) == (found & ~@mask)
  claim @damage(result, tag) == @damage(found, old_tag)
  claim every lane in 0..8 {
    change = byte_of(@pattern ^ tag, lane) ^ byte_of(@pattern ^ old_tag, lane)
    byte_of(result, lane) == (byte_of(found, lane) ^ (change & byte_of(@mask, lane)))
  }

  found ^ ((old_tag ^ tag) & @mask)
}

// Whatever the seed and the position, text, zeros and 0xff never match a guard byte, and a fill
// with any one value never matches two in a row. `lane` is the byte's place in its word.
pub proof fn guard_bytes_stand_out(
  seed: u64,
  record_at: Size,
  offset: Size,
  found: u64,
  lane: Int,
) {
  require 0 <= lane < 8

  spec armed = word_at(seed, offset, u64.max_value()).armed(found, position_bits(seed, record_at))
  spec byte = (armed >> (8 * lane)) & 0xff

  claim 0x80 <= byte < 0xff
  claim (byte & 3) == if lane % 2 == 0 { 1 } else { 2 }
}

// A record's last word may stick out past the record, and so past the memory. No mask has those
// bytes.
inline fn load(memory: [u8], at: Int) -> u64 {
  claim every lane in 0..8 { byte_of(result, lane) == (memory.get(at + lane) else 0) }

  if at <= memory.size - 8 { memory.load_le64(at) } else { memory[at..].load_le64_padded() }
}

inline fn store(edit memory: [u8], at: Int, word: u64) {
  claim every i in 0..memory.size {
    memory[i] == if at <= i < at + 8 { byte_of(word, i - at) } else { (old memory)[i] }
  }

  if at <= memory.size - 8 {
    memory.store_le64(at, word)
  } else {
    memory[at..].copy_from(word.le_bytes()[..memory.size - at])
  }
}
