// Says how each array of a layout is protected.

import ./coverage { Coverage, is_followed, is_followed_while }
import ./geometry { Geometry }
import ./ranking { Ranked }
import ./spans { Span }
import ./tree { Active, Tree }

// An array that could overrun. One path, such as "items[].name", stands for it in every element.
pub data Risk {
  path: Text,
  // From 1 to 80. README.md says how it's worked out.
  score: Int,
  // The field that an overrun would reach first, or none if it would leave the record.
  victim: Text?,
  protection: Protection,
  // How many guard bytes come right after the array, whenever its member is active. If it has many
  // instances, it's the fewest.
  guard_size: Int,
}

// An array is `immovable` if a plain union or a fixed record uses the byte after it.
pub table Protection | is_guarded: Bool | words: Str {
  padding            | true             | "guarded by padding"
  inserted           | true             | "guarded by inserted bytes"
  over_budget        | false            | "unguarded, for lack of budget"
  immovable          | false            | "unguarded, inside a union or a fixed record"
}

// Whether a risk names an array, and calls it guarded just if a guard follows its every instance.
internal spec fn Risk.describes(
  self,
  tree: Tree,
  geometry: Geometry,
  guards: [Span],
  id: Int,
) -> Bool {
  require geometry.extents.size == tree.nodes.size, 0 <= id < tree.nodes.size

  @path == tree.path(id)
    and @protection.is_guarded == is_followed(tree, geometry, guards, id, 1)
    and is_followed(tree, geometry, guards, id, @guard_size)
}

// The same, while these members are active.
internal spec fn Risk.describes_while(
  self,
  tree: Tree,
  geometry: Geometry,
  active: Active,
  id: Int,
) -> Bool {
  require geometry.lays_out(tree), 0 <= id < tree.nodes.size

  @path == tree.path(id)
    and @protection.is_guarded == is_followed_while(tree, geometry, active, id, 1)
    and is_followed_while(tree, geometry, active, id, @guard_size)
}

// Assesses an array of the `guarded` layout, while any members that it's in are active.
internal fn assess(tree: Tree, ranked: Ranked, plain: Coverage, guarded: Coverage) -> Risk {
  proved require plain.geometry.lays_out(tree),
    guarded.geometry.lays_out(tree),
    0 <= ranked.array < tree.nodes.size
  claim result.score == ranked.score
  claim match tree.activate(guarded.active, ranked.array) {
    some(active) => result.describes_while(tree, guarded.geometry, active, ranked.array)
    none => result.describes(tree, guarded.geometry, guarded.guards, ranked.array)
  }

  array = ranked.array
  had_padding = plain.around(tree, array, before => before.guard_size(tree, array) > 0)
  guarded.around(tree, array, after => {
    guard_size = after.guard_size(tree, array)
    protection: Protection = if guard_size > 0 {
      if had_padding { :padding } else { :inserted }
    } else {
      if after.is_hemmed_in(tree, array) { :immovable } else { :over_budget }
    }

    proof if tree.activate(guarded.active, array) is not none {
      coverage.runs_are_free_bytes(
        tree, after.geometry, after.active, after.guards, array, guard_size,
      )
    }

    Risk {
      path: tree.path(array),
      score: ranked.score,
      victim: ranked.victim.map(victim => tree.path(victim)),
      protection,
      guard_size,
    }
  })
}
