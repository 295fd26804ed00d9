// Checks plans for random shapes and budgets, a byte at a time.
import fieldguards { Layout, plan }
import random
import ../shapes { Field, Shape, array, char, field, int16, int32, int64, record }
import ./helpers { place_of }
import ./model {
  Part, alignment_of, join, live_parts, members_offset, parts_of, random_shape, size_of, used_bytes,
}

// Calls `check` on many shapes, each with a tight budget and a loose one. The last five may have
// tagged unions.
fn each_plan(seed: u64, check: fn(Shape, Int, Layout)) {
  var rng = random.new(seed)
  for round in 0..15 {
    shape = random_shape(edit rng, 2 + rng.below(3), with_tags: round >= 10)
    for spare in [rng.below(12), rng.below(200)] {
      budget = size_of(shape) + spare
      check(shape, budget, plan(shape, budget, 1 + rng.below(3) * rng.below(6)) catch e {
        panic("{e}")
      })
    }
  }
}

fn offset_in(layout: Layout, inner: Part) -> Int { place_of(layout, inner.path).offset }

fn free_bytes_from(used: [Bool], offset: Int) -> Int {
  used[offset..].find(true) else used.size - offset
}

test "a plan fits its budget, and its guards are exactly the bytes that no field uses" (seed: u64) {
  each_plan(seed, (shape, budget, layout) => {
    expect layout.plain_size == size_of(shape) and layout.plain_size <= layout.size <= budget
    expect layout.alignment == alignment_of(shape) and layout.size % layout.alignment == 0

    used = used_bytes(parts_of(shape), layout.size, inner => offset_in(layout, inner))
    var is_guard = List.filled(layout.size, false)
    for guard in layout.guards { is_guard[guard.offset..guard.end()].fill(true) }
    expect is_guard == used.map(is_used => not is_used)
  })
}

test "fields keep their order and alignment, and nothing moves in a union or fixed record" (
  seed: u64,
) {
  each_plan(seed, (shape, _, layout) => {
    parts = parts_of(shape)
    var end = 0
    for inner in parts {
      offset = offset_in(layout, inner)

      // Members start at one offset, after their tag.
      if inner.within.last() is some(member)
          and parts[member.union].shape is :tagged(tag_size, members)
          and inner.rigid is none
          and inner.path == join(parts[member.union].path, members[member.position].name) {
        end = offset_in(layout, parts[member.union]) + members_offset(tag_size, members)
        expect offset == end
      }

      if inner.rigid is some(index) {
        expect offset - offset_in(layout, parts[index]) == inner.offset - parts[index].offset
        continue
      }

      expect offset >= end and offset % alignment_of(inner.shape) == 0
      if inner.shape is :group(:record, fields) {
        expect fields.all(
          each => place_of(layout, join(inner.path, each.name)).offset % each.min_alignment == 0
        )
      } else if inner.shape is not :array(_, _) | :tagged(_, _) {
        end = offset + size_of(inner.shape)
      }
    }
  })
}

// Where an array ends among the guards. That can't be told from outside if its one element has
// grown.
fn array_end(layout: Layout, inner: Part) -> Int? {
  :array(element, count) = inner.shape else return none
  start = offset_in(layout, inner)
  if count > 1 {
    return start + count * (place_of(layout, "{inner.path}[1]").offset - start)
  }

  if element is :scalar(_) or inner.rigid is not none { start + size_of(element) } else { none }
}

test "every array has a guard or is listed, and none loses its padding" (seed: u64) {
  each_plan(seed, (shape, _, layout) => {
    parts = parts_of(shape)
    offsets = Map.of(parts, inner => (inner.path, offset_in(layout, inner)))
    arrays = parts.filter(inner => inner.shape is :array(_, _)).group_by(inner => inner.declared)
    expect layout.risks.map(risk => risk.path).sorted() == arrays.keys().sorted()
    expect layout.risks.is_sorted_by(risk => -risk.score)

    for risk in layout.risks {
      instances = arrays.get(risk.path) else panic("it's one of the arrays")
      live = live_parts(parts, instances.flat_map(each => each.within))
      plain_used = used_bytes(live, layout.plain_size, inner => inner.offset)
      used =
        used_bytes(live, layout.size, inner => offsets.get(inner.path) else panic("it's a part"))
      had_padding =
        instances.all(each => free_bytes_from(plain_used, each.offset + size_of(each.shape)) > 0)
      expect (risk.protection is :padding) == had_padding
      expect layout.unguarded().has(risk) == (risk.guard_size == 0)

      ends = instances.filter_map(each => array_end(layout, each))
      if ends.map(end => free_bytes_from(used, end)).min() is some(fewest) {
        expect risk.guard_size == fewest
      }
    }
  })
}

test "with enough budget, only a union or a fixed record leaves an array unguarded" (seed: u64) {
  each_plan(seed, (shape, _, _) => {
    layout = plan(shape, Int.max_value(), guard_size: 5) catch e { panic("{e}") }
    parts = parts_of(shape)
    expect layout.unguarded().all(risk => risk.protection is :immovable)
    for risk in layout.risks {
      expect risk.guard_size >= 5
        or parts.any(each => each.declared == risk.path and each.rigid is not none)
    }
  })
}

test "a record doesn't grow if padding guards all of its arrays" (seed: u64) {
  each_plan(seed, (shape, _, _) => {
    layout = plan(shape, Int.max_value()) catch e { panic("{e}") }
    if layout.risks.all(risk => risk.protection is :padding) {
      expect layout.size == layout.plain_size
    }
  })
}

// The size of a flat record with one extra byte after each of the named fields.
fn size_with_guards(fields: [Field], guarded: [Text]) -> Int {
  size_of(record(fields.flat_map(each => if guarded.has(each.name) {
    [each, field("guard", char)]
  } else {
    [each]
  })))
}

test "after the padding, the budget goes to arrays strictly in order of risk" (
  seed: u64,
  spare: u8,
) {
  var rng = random.new(seed)
  fields = List.filled_by(8, number => {
    element = [char, char, int16, int32, int64][rng.below(5)]
    shape = if rng.below(3) == 0 { element } else { array(element, 1 + rng.below(8)) }
    Field { name: "f{number}", shape, is_untrusted: rng.below(3) == 0 }
  })

  plain_size = size_of(record(fields))
  budget = plain_size + Int(spare) % 32
  layout = plan(record(fields), budget)
  var guarded = layout.risks.filter(risk => risk.protection is :padding).map(risk => risk.path)
  expect size_with_guards(fields, guarded) == plain_size
  for risk in layout.risks {
    fits = size_with_guards(fields, guarded + [risk.path]) <= budget
    expect risk.protection.is_guarded == fits
    if fits { guarded.push(risk.path) }
  }

  expect layout.size == size_with_guards(fields, guarded)
}
