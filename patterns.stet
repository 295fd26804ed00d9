// What guards hold, and the loops that write and check them.
//
// A record is seen as 8-byte words from its start, and only the words that have a guard byte are
// visited. A word's pattern is a hash of two numbers: a key for its place in the record, and a
// stamp for the record's place in memory. So two records that match in one guard byte are no
// likelier to match in another.
//
// To arm a guard is to give it its pattern. To rearm it, after a move, is to change it from the old
// place's pattern to the new one's, so that any damage stays.

part patterns/checking, patterns/ranges, patterns/writing, lemmas/patterns

import ./spans { Span, are_apart, covers, lie_within }
import ./tree { max_size }

// A guard byte is 1xxxxx01 at an even offset in its record and 1xxxxx10 at an odd one. So it's
// never ASCII, 0 or 0xff, and never equals its neighbor.
const fixed_bits: u64 = 0x8281_8281_8281_8281
const varied_bits: u64 = 0x7c7c_7c7c_7c7c_7c7c

// Text, zeros and 0xff never match such a byte, and a fill with one value never matches two in a
// row. `offset` is from the start of the record.
pub spec fn stands_out(byte: u8, offset: Int) -> Bool {
  0x80 <= byte < 0xff and (byte & 3) == if offset % 2 == 0 { 1 } else { 2 }
}

// `mask` has 0xff for each of the word's guard bytes.
data Word { offset: Size, mask: u64, key: u64 }

// Which bytes of a record's words are guards, for a layout whose guards never move. The whole words
// in the middle of a long guard are kept as a stretch, and are worked out as they're visited. So
// the table grows with the number of guards, and not with their size.
pub type GuardMasks {
  pub readonly record_size: Size,
  // The seed, scrambled so that a nearby seed isn't the same as a nearby place in memory.
  pub readonly salt: u64,
  words: List<Word>,
  stretches: List<Span>,
}
  claim @record_size > 0, are_sound(@words), are_apart(@stretches)
  claim every stretch in @stretches { stretch.offset % 8 == 0 and stretch.size % 8 == 0 }
  claim every word in @words {
    word.offset < @record_size and not covers(@stretches, word.offset)
  }
  claim lie_within(@stretches, @record_size)
  claim every offset: Int {
    if @is_guard(offset) { 0 <= offset < @record_size }
  }

// Whether the byte at `offset` in a record is in a mask or a stretch.
pub spec fn GuardMasks.is_guard(self, offset: Int) -> Bool {
  are_masked(@words, offset) or covers(@stretches, offset)
}

// What the byte at `offset` should hold in the record at `at`, or none if it isn't a guard.
pub spec fn GuardMasks.expected(self, at: Size, offset: Int) -> u8? {
  opaque

  claim (result is not none) == (0 <= offset < @record_size and @is_guard(offset))
  claim if result is some(byte) { stands_out(byte, offset) } by {
    guard_bytes_stand_out(@salt, at, offset - offset % 8, 0, offset % 8)
  }

  if not (0 <= offset < @record_size and @is_guard(offset)) { return none }
  lane = offset % 8
  byte_of(word_at(offset - lane, 0).pattern(record_stamp(@salt, at)), lane)
}

spec fn are_masked(words: [Word], offset: Int) -> Bool {
  any word in words { word.has(offset) }
}

spec fn Word.has(self, offset: Int) -> Bool {
  @offset <= offset < @offset + 8 and byte_of(@mask, offset - @offset) != 0
}

// Whether a word is aligned, has its place's key, and masks only whole bytes.
spec fn Word.is_sound(self) -> Bool {
  @offset % 8 == 0
    and @key == word_at(@offset, @mask).key
    and every lane in 0..8 { byte_of(@mask, lane) is 0 | 0xff }
}

spec fn are_sound(words: [Word]) -> Bool {
  every i in 0..words.size {
    words[i].is_sound() and every j in 0..i { words[j].offset < words[i].offset }
  }
}

const min_stretch_size = 128

// The offset is from the start of the memory, and not of the record.
pub data ChangedByte { offset: Int, expected: u8, found: u8 }

internal fn GuardMasks.new(guards: [Span], record_size: Size, seed: u64) -> GuardMasks {
  proved require record_size > 0, are_apart(guards), lie_within(guards, record_size)
  claim result.record_size == record_size
  claim every offset: Int { result.is_guard(offset) == covers(guards, offset) }

  var words = List<Word>(), stretches = List<Span>()
  for index, guard in guards {
    spec done = if index == 0 { 0 } else { guards[index - 1].offset + guards[index - 1].size }

    invariant are_sound(words), are_apart(stretches), lie_within(stretches, done)
    invariant every stretch in stretches { stretch.offset % 8 == 0 and stretch.size % 8 == 0 }
    invariant every word in words { word.offset < done and not covers(stretches, word.offset) }

    // The guards so far are covered, and nothing else is.
    invariant every offset: Int {
      (are_masked(words, offset) or covers(stretches, offset)) == covers(guards[..index], offset)
    }

    whole_start = guard.offset.round_up(8)
    whole_end = guard.end() & ~7
    if whole_end - whole_start < min_stretch_size {
      add_words(edit words, guard.offset, guard.end())
    } else {
      add_words(edit words, guard.offset, whole_start)
      stretches.push(Span { offset: whole_start, size: whole_end - whole_start })
      add_words(edit words, whole_end, guard.end())
    }
  }

  GuardMasks { record_size, salt: scrambled(seed), words, stretches }
}

// Masks the bytes from `start` up to `end`. The first of them may share the last word so far.
fn add_words(edit words: List<Word>, start: Size, end: Size) {
  proved require are_sound(words), start <= end, every word in words { word.offset <= start }
  claim are_sound(words)
  claim every offset: Int {
    are_masked(words, offset) == (are_masked(old words, offset) or start <= offset < end)
  }

  claim every word in words {
    start - 8 < word.offset < end or any earlier in old words { earlier.offset == word.offset }
  }

  var offset = start & ~7
  while offset < end {
    invariant offset % 8 == 0, start - 8 < offset, offset >= 0
    invariant are_sound(words), every word in words { word.offset <= offset }
    invariant every byte: Int {
      are_masked(words, byte) == (are_masked(old words, byte) or start <= byte < min(offset, end))
    }

    mask = byte_mask(max(start - offset, 0), min(end - offset, 8))
    if edit words.last() is some(last) and last.offset == offset {
      proof bytes_combine(last.mask, mask)
      last.mask |= mask
    } else {
      words.push(word_at(offset, mask))
    }

    offset += 8
  }
}

inline fn word_at(offset: Size, mask: u64) -> Word {
  Word { offset, mask, key: u64(offset) *% 0x2d35_8dcc_aa6c_78a5 }
}

// Visits each word that has a guard byte, once and in no particular order. `progress` lets a
// visitor's invariant say which bytes are done.
inline fn GuardMasks.each_word(self, edit progress: ProofOnly<Progress>, visit: fn(Word)) {
  proved require progress == Progress {}
  claim every offset: Int { @is_done(progress, offset) == @is_guard(offset) }

  prove every offset: Int { not @is_done(progress, offset) }
  for index, word in @words {
    invariant progress.words == if index == 0 { 0 } else { @words[index - 1].offset + 8 }

    spec next = Progress { ..progress, words: word.offset + 8 }
    prove @is_step(progress, word, next)
    visit(word)
    progress = proof_only(next)
  }

  for index, stretch in @stretches {
    spec start = if index == 0 {
      0
    } else {
      @stretches[index - 1].offset + @stretches[index - 1].size
    }

    invariant every word in @words { word.offset + 8 <= progress.words }
    invariant progress.stretches == start

    var offset = stretch.offset
    while offset < stretch.end() {
      invariant offset % 8 == 0, stretch.offset <= offset <= stretch.offset + stretch.size
      invariant progress.stretches == if offset == stretch.offset { start } else { offset }

      word = word_at(offset, u64.max_value())
      spec next = Progress { ..progress, stretches: offset + 8 }
      prove @is_step(progress, word, next) by {
        stretch_word_is_next(self, progress, index, offset)
      }

      visit(word)
      progress = proof_only(next)
      offset += 8
    }
  }
}

// Has 0xff in the bytes from `from` up to `to`.
fn byte_mask(from: Int, to: Int) -> u64 {
  require 0 <= from < to <= 8
  claim every lane in 0..8 {
    byte_of(result, lane) == if from <= lane < to { 0xff } else { 0 }
  }

  (u64.max_value() >> (64 - 8 * (to - from))) <<% (8 * from)
}

// The first constant keeps 0, the default seed and the usual first place, from giving a stamp of 0.
inline fn scrambled(value: u64) -> u64 {
  first = (value ^ 0x8bb8_4b93_962e_acc9) *% 0x9e37_79b9_7f4a_7c15
  second = (first ^ (first >> 32)) *% 0xd6e8_feb8_6659_fd93
  second ^ (second >> 32)
}

// A hash of the seed, and of the record's place in memory.
inline fn record_stamp(salt: u64, at: Size) -> u64 { scrambled(salt +% u64(at)) }

// Multiplying by the stamp makes two words differ in another way in each record, however alike
// their keys are. It takes both halves of the product for each byte to depend on the whole key.
inline fn Word.hash(self, stamp: u64) -> u64 {
  both = stamp ^ @key
  (both *% stamp) ^ both.mul_high(stamp)
}

// What the word would hold in the record with this stamp, if all of its bytes were guards.
inline fn Word.pattern(self, stamp: u64) -> u64 { fixed_bits | (@hash(stamp) & varied_bits) }

// Whether whole records fill the bytes from `start` up to `end`.
pub spec fn GuardMasks.tiles(self, start: Int, end: Int) -> Bool {
  opaque

  claim if result { start <= end }

  start <= end and (end - start) % @record_size == 0
}

// What the memory should hold at `index`, if that's a guard of a record from `start` up to `end`.
pub spec fn GuardMasks.expected_in(self, start: Size, end: Size, index: Int) -> u8? {
  opaque

  claim if result is not none { start <= index < end }

  if not start <= index < end { return none }
  offset = (index - start) % @record_size
  @expected(index - offset, offset)
}

// The bits of the word's guards that aren't as they should be.
inline fn Word.damage(self, found: u64, stamp: u64) -> u64 { (found ^ @pattern(stamp)) & @mask }

// Once a word is armed, its damage is exactly the guard bits that are flipped afterward.
inline fn Word.armed(self, found: u64, stamp: u64) -> u64 {
  claim (result & ~@mask) == (found & ~@mask)
  claim every flipped: u64 { @damage(result ^ flipped, stamp) == (flipped & @mask) }
  claim every lane in 0..8 {
    if byte_of(@mask, lane) == 0 {
      byte_of(result, lane) == byte_of(found, lane)
    } else if byte_of(@mask, lane) == 0xff {
      byte_of(result, lane) == byte_of(@pattern(stamp), lane)
    }
  }

  found ^ @damage(found, stamp)
}

inline fn Word.rearmed(self, found: u64, old_stamp: u64, stamp: u64) -> u64 {
  claim (result & ~@mask) == (found & ~@mask)
  claim @damage(result, stamp) == @damage(found, old_stamp)
  claim every lane in 0..8 {
    change = byte_of(@pattern(stamp), lane) ^ byte_of(@pattern(old_stamp), lane)
    byte_of(result, lane) == (byte_of(found, lane) ^ (change & byte_of(@mask, lane)))
  }

  // The fixed bits cancel out, and a move is much faster for not working them out.
  found ^ ((@hash(old_stamp) ^ @hash(stamp)) & varied_bits & @mask)
}

// Whatever the seed and the position, text, zeros and 0xff never match a guard byte, and a fill
// with any one value never matches two in a row. `lane` is the byte's place in its word.
pub proof fn guard_bytes_stand_out(
  salt: u64,
  record_at: Size,
  offset: Size,
  found: u64,
  lane: Int,
) {
  require 0 <= lane < 8

  spec armed = word_at(offset, u64.max_value()).armed(found, record_stamp(salt, record_at))
  spec byte = (armed >> (8 * lane)) & 0xff

  claim 0x80 <= byte < 0xff
  claim (byte & 3) == if lane % 2 == 0 { 1 } else { 2 }
}

// A record's last word may stick out past the record, and so past the memory. No mask has those
// bytes.
inline fn load(memory: [u8], at: Int) -> u64 {
  claim every lane in 0..8 { byte_of(result, lane) == (memory.get(at + lane) else 0) }

  if at <= memory.size - 8 { memory.load_le64(at) } else { memory[at..].load_le64_padded() }
}

inline fn store(edit memory: [u8], at: Int, word: u64) {
  claim every i in 0..memory.size {
    memory[i] == if at <= i < at + 8 { byte_of(word, i - at) } else { (old memory)[i] }
  }

  if at <= memory.size - 8 {
    memory.store_le64(at, word)
  } else {
    memory[at..].copy_from(word.le_bytes()[..memory.size - at])
  }
}
