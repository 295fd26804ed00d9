// Spends a budget on guards.

import ./coverage { Coverage }
import ./geometry { Geometry }
import ./ranking { Ranked }
import ./tree { Tree, max_size }

// A place for a guard, at the end of a node. `head_start` of the guard's bytes are already there,
// as the node's own padding, which an overrun crosses on its way out. `has_padding` says whether
// padding comes right after the array that the guard is for.
data Site { node: Int, head_start: Int, has_padding: Bool }

// Moves the fields of the `plain` layout apart, to make room for guards.
internal fn place_guards(
  tree: Tree,
  plain: Coverage,
  ranked: [Ranked],
  budget: Int,
  guard_size: Int,
) -> Geometry {
  require plain.geometry.record_size(tree) <= budget
  proved require plain.geometry.lays_out(tree)
  claim result.lays_out(tree), result.record_size(tree) <= budget

  var geometry = copy plain.geometry
  var sites = ranked.filter_map(each => {
    plain.around(tree, each.array, coverage => site_for(tree, coverage, each.array))
  })

  // A new guard shifts the later fields, which could use up the padding after another array. So the
  // first byte of that padding is set aside before anything moves, which costs nothing.
  for site in sites {
    if site.has_padding {
      _ = geometry.try_to_clear(tree, site.node, 1 - site.head_start, budget)
    }
  }

  // The first byte of a guard catches the most, so every array is offered one before any gets two.
  // A record only grows, so a site that doesn't fit in one round wouldn't in the next.
  widest = min(guard_size, max_size)
  var width = 0
  while width < widest and not sites.is_empty() {
    width = min(max(width * 2, 1), widest)
    sites.retain(site => geometry.try_to_clear(tree, site.node, width - site.head_start, budget))
  }

  geometry
}

// An array's guard goes right after it. Inside a plain union or a fixed record it can only go at
// the end of that, where it still catches an overrun that gets out. There's no site if the array
// has padding that can't be widened, because more data follows it there.
fn site_for(tree: Tree, plain: Coverage, array: Int) -> Site? {
  has_padding = plain.guard_size(tree, array) > 0
  rigid = tree.rigid_ancestor(array) else return Site { node: array, head_start: 0, has_padding }

  outer = plain.geometry.instances(tree, rigid)
  inner = plain.geometry.instances(tree, array)
  array_end = inner.end(inner.count / outer.count - 1)
  head_start = plain.guard_bytes_between(array_end, outer.end(0))
  is_followed_by_data = head_start < outer.end(0) - array_end
  if has_padding and is_followed_by_data { return none }

  Site { node: rigid, head_start, has_padding }
}
