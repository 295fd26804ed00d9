// Says how each array of a layout is protected.

import ./coverage { Coverage, is_followed, is_followed_while }
import ./geometry { Geometry }
import ./ranking { Ranked }
import ./spans { Span }
import ./tree { Active, Tree }

// An array that could overrun. One path, such as "items[].name", stands for it in every element.
pub data Risk {
  path: Text,
  // From 1 to 80. README.md says how it's worked out.
  score: Int,
  // The field that an overrun would reach first, or none if it would leave the record.
  victim: Text?,
  protection: Protection,
  // How many guard bytes come right after the array, whenever its member is active. If it has many
  // instances, it's the fewest.
  guard_size: Int,
}

// An array is `immovable` if a plain union or a fixed record uses the byte after it.
pub table Protection | is_guarded: Bool | words: Str {
  padding            | true             | "guarded by padding"
  inserted           | true             | "guarded by inserted bytes"
  over_budget        | false            | "unguarded, for lack of budget"
  immovable          | false            | "unguarded, inside a union or a fixed record"
}

// Whether a risk names an array, and calls it guarded just if a guard follows its every instance.
internal spec fn Risk.describes(
  self,
  tree: Tree,
  geometry: Geometry,
  guards: [Span],
  id: Int,
) -> Bool {
  require geometry.extents.size == tree.nodes.size, 0 <= id < tree.nodes.size

  @path == tree.path(id)
    and @protection.is_guarded == is_followed(tree, geometry, guards, id, 1)
    and is_followed(tree, geometry, guards, id, @guard_size)
}

// The same, while these members are active.
internal spec fn Risk.describes_while(
  self,
  tree: Tree,
  geometry: Geometry,
  active: Active,
  id: Int,
) -> Bool {
  require geometry.lays_out(tree), 0 <= id < tree.nodes.size

  @path == tree.path(id)
    and @protection.is_guarded == is_followed_while(tree, geometry, active, id, 1)
    and is_followed_while(tree, geometry, active, id, @guard_size)
}

// Assesses an array while its members are active. It's none if the array isn't in any.
internal fn assess_in_member(
  tree: Tree,
  ranked: Ranked,
  padding: Coverage,
  guarded: Coverage,
) -> Risk? {
  proved require padding.geometry.lays_out(tree),
    guarded.geometry.lays_out(tree),
    0 <= ranked.array < tree.nodes.size
  claim match tree.activate(guarded.active, ranked.array) {
    some(active) => result is some(risk)
      and risk.score == ranked.score
      and risk.describes_while(tree, guarded.geometry, active, ranked.array)
    none => result is none
  }

  after = try guarded.around(tree, ranked.array)
  before = padding.around(tree, ranked.array) else panic("the array is in a member")
  risk = assess(tree, ranked, before, after)
  proof {
    coverage.runs_are_free_bytes(tree, after.geometry, after.active, after.guards, ranked.array, 1)
    coverage.runs_are_free_bytes(
      tree, after.geometry, after.active, after.guards, ranked.array, risk.guard_size,
    )
  }

  risk
}

internal fn assess(tree: Tree, ranked: Ranked, padding: Coverage, guarded: Coverage) -> Risk {
  proved require padding.geometry.lays_out(tree),
    guarded.geometry.lays_out(tree),
    0 <= ranked.array < tree.nodes.size
  claim result.describes(tree, guarded.geometry, guarded.guards, ranked.array)
  claim result.score == ranked.score

  guard_size = guarded.guard_size(tree, ranked.array)
  protection: Protection = if guard_size > 0 {
    if padding.guard_size(tree, ranked.array) > 0 { :padding } else { :inserted }
  } else {
    if guarded.is_hemmed_in(tree, ranked.array) { :immovable } else { :over_budget }
  }

  Risk {
    path: tree.path(ranked.array),
    score: ranked.score,
    victim: ranked.victim.map(victim => tree.path(victim)),
    protection,
    guard_size,
  }
}
