// Keeps the likeliest of the fields that could have overrun, in room that doesn't grow.

// How a field lies before the damaged guard. The likeliest comes first.
pub type Tier = adjacent_array | earlier_array | adjacent_scalar

// The instance of a node that ends at `end` in the memory. A scalar's score is 0.
pub data Candidate { tier: Tier, score: Int, end: Int, node: Int }

inline fn Candidate.is_likelier(self, other: Candidate) -> Bool {
  (Int(@tier), other.score, other.end, @node) < (Int(other.tier), @score, @end, other.node)
}

// The `n` likeliest candidates so far, in order. Of a node's many instances, it has only the
// nearest.
pub type Shortlist<n> { slots: [Candidate; n], count: Int } where 0 <= count <= n

pub fn Shortlist.new<n>() -> Shortlist<n> {
  unused = Candidate { tier: :adjacent_array, score: 0, end: 0, node: 0 }
  Shortlist { slots: [unused; n], count: 0 }
}

pub fn Shortlist.candidates<n>(self) -> [Candidate] { @slots[..@count] }

pub fn Shortlist.array_count<n>(self) -> Int {
  @candidates().count(each => each.tier is not :adjacent_scalar)
}

pub inline fn Shortlist.has_room_for<n>(self, candidate: Candidate) -> Bool {
  @count < n or candidate.is_likelier(@slots[n - 1])
}

pub inline fn Shortlist.offer<n>(edit self, candidate: Candidate) {
  if not @has_room_for(candidate) { return }

  // It takes the slot of its node's other instance, or else a free one, or else the last.
  var slot = @candidates().find_where(each => each.node == candidate.node) else min(@count, n - 1)
  if slot < @count and not candidate.is_likelier(@slots[slot]) { return }
  @count = max(@count, slot + 1)
  while slot > 0 and candidate.is_likelier(@slots[slot - 1]) {
    @slots[slot] = @slots[slot - 1]
    slot -= 1
  }

  @slots[slot] = candidate
}
