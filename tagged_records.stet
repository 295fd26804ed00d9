// Works on records that have tagged unions, and lie end to end from `start` up to `end`.

part lemmas/tagged_records

import ./patterns { Pattern, are_in_order, stands_out }
import ./refusals { Refusal }
import ./regions { Region, Role }
import ./tagged
import ./tree { max_size }

// `salt` is that of the layout's masks.
pub data TaggedRecords { region: Region, salt: u64 }

pub inline fn TaggedRecords.pattern(self, at: Size) -> Pattern { Pattern.new(@salt, at) }

pub spec fn TaggedRecords.tiles(self, start: Int, end: Int) -> Bool {
  opaque

  claim if result { start <= end }

  start <= end and (end - start) % @region.size == 0
}

// What the byte at `index` is, by the tags of its record. It's none if that isn't one of these.
pub spec fn TaggedRecords.role_in(self, memory: [u8], start: Size, end: Size, index: Int) -> Role? {
  opaque

  claim if result is not none { start <= index < end }

  if not start <= index < end { return none }
  at = index - (index - start) % @region.size
  @region.role(try memory.slice(at, at + @region.size), index - at)
}

// What the byte at `index` holds while it's a guard.
pub spec fn TaggedRecords.pattern_in(self, start: Size, index: Int) -> u8 {
  opaque

  claim if start <= index <= max_size { stands_out(result, (index - start) % @region.size) }

  if not start <= index <= max_size { return 0 }
  offset = (index - start) % @region.size
  @pattern(index - offset).expected(offset)
}

pub spec fn TaggedRecords.expected_in(
  self,
  memory: [u8],
  start: Size,
  end: Size,
  index: Int,
) -> u8? {
  if @role_in(memory, start, end, index) == Role.guard { @pattern_in(start, index) } else { none }
}

spec fn TaggedRecords.is_changed_in(
  self,
  memory: [u8],
  start: Size,
  end: Size,
  index: Int,
) -> Bool {
  @expected_in(memory, start, end, index) is some(byte) and memory.get(index) != byte
}

pub spec fn TaggedRecords.is_damaged_in(
  self,
  memory: [u8],
  start: Size,
  end: Size,
  index: Int,
) -> Bool {
  @is_changed_in(memory, start, end, index) or @role_in(memory, start, end, index) == Role.bad_tag
}

// Whether the byte at `index` is in a tag that names its first member.
pub spec fn TaggedRecords.names_first_in(self, memory: [u8], start: Size, index: Int) -> Bool {
  opaque

  at = index - (index - start) % @region.size
  record = memory.slice(at, at + @region.size) else return false
  @region.tag_at(record, index - at) is some(tag) and tag.names_first_member(record)
}

pub spec fn TaggedRecords.is_new_in(
  self,
  memory: [u8],
  start: Size,
  end: Size,
  index: Int,
) -> Bool {
  match @role_in(memory, start, end, index) {
    some(:bad_tag) => false
    some(:tag) => @names_first_in(memory, start, index)
    else => memory.get(index) == (@expected_in(memory, start, end, index) else 0)
  }
}

// Makes new records of zeros.
internal fn TaggedRecords.initialize(self, edit memory: [u8], start: Size, end: Size) {
  proved require @tiles(start, end), end <= memory.size, every i in start..end { memory[i] == 0 }
  claim every i in 0..memory.size {
    if start <= i < end { @is_new_in(memory, start, end, i) } else { memory[i] == (old memory)[i] }
  }

  var at = start
  while at < end {
    invariant @tiles(start, at), at <= end
    invariant every i in 0..memory.size {
      if start <= i < at { @is_new_in(memory, start, end, i) } else { memory[i] == (old memory)[i] }
    }

    spec before = memory
    proof record_is_next(self, memory, start, at, end)
    tagged.initialize(@region, edit memory[at..at + @region.size], @pattern(at))
    proof {
      earlier_records_stay_new(self, before, memory, start, at, end)
      record_is_new(self, memory, start, at, end)
    }

    at += @region.size
  }
}

internal fn TaggedRecords.arm(self, edit memory: [u8], start: Size, end: Size) {
  proved require @tiles(start, end), end <= memory.size
  claim every i in 0..memory.size {
    memory[i] == (@expected_in(old memory, start, end, i) else (old memory)[i])
  }

  claim every i: Int {
    @role_in(memory, start, end, i) == @role_in(old memory, start, end, i)
  }

  var at = start
  while at < end {
    invariant @tiles(start, at), at <= end
    invariant every i in 0..memory.size {
      memory[i]
        == if i < at {
          @expected_in(old memory, start, end, i) else (old memory)[i]
        } else {
          (old memory)[i]
        }
    }

    proof record_is_next(self, old memory, start, at, end)
    tagged.arm(@region, edit memory[at..at + @region.size], @pattern(at))
    at += @region.size
  }

  proof tags_decide(self, old memory, start, memory, start, end - start)
}

// Updates the guards of records whose bytes have been copied from `old_start`.
internal fn TaggedRecords.rearm(self, edit memory: [u8], start: Size, end: Size, old_start: Size) {
  proved require @tiles(start, end), end <= memory.size, old_start + (end - start) <= max_size
  claim every i in 0..memory.size { memory[i] == @rearmed(old memory, start, end, old_start, i) }

  var at = start
  while at < end {
    invariant @tiles(start, at), at <= end
    invariant every i in 0..memory.size {
      memory[i]
        == if i < at { @rearmed(old memory, start, end, old_start, i) } else { (old memory)[i] }
    }

    old_at = old_start + (at - start)
    proof {
      record_is_next(self, old memory, start, at, end)
      record_has_pattern(self, old_start, old_at)
    }

    tagged.rearm(@region, edit memory[at..at + @region.size], @pattern(at), @pattern(old_at))
    at += @region.size
  }
}

internal fn TaggedRecords.is_intact(self, memory: [u8], start: Size, end: Size) -> Bool {
  proved require @tiles(start, end), end <= memory.size
  claim result == every i in start..end { not @is_damaged_in(memory, start, end, i) }

  var at = start
  while at < end {
    proof record_is_checked(self, memory, start, at, end)
    record = memory[at..at + @region.size]
    if tagged.inspect(@region, record, @pattern(at)) is :damaged { return false }
    at += @region.size
  }

  true
}

// Gives the record at `to` the members and fields of one that's at `from` in its own memory.
internal fn TaggedRecords.assign(self, edit record: [u8], to: Size, source: [u8], from: Size)
    fails Refusal {
  proved require record.size == @region.size, source.size == @region.size
  claim fails == @refuses(old record, to, source)
  claim if fails { record == old record } else { @is_assigned(old record, record, to, source) }

  tagged.check_tags(@region, source, from)
  tagged.assign(@region, edit record, 0, @pattern(to), source)
}

pub spec fn TaggedRecords.refuses(self, record: [u8], to: Size, source: [u8]) -> Bool {
  tagged.has_bad_tag(@region, source)
    or tagged.would_hide_damage(@region, record, 0, @pattern(to), source)
}

pub spec fn TaggedRecords.is_assigned(
  self,
  before: [u8],
  after: [u8],
  to: Size,
  source: [u8],
) -> Bool {
  tagged.is_assigned(@region, before, after, 0, @pattern(to), source)
}
