// Checks how the budget is spent on random nested shapes. The model writes each guard into the
// shape as a field of its own, and lets C lay that out.
import fieldguards { Layout, plan }
import random { Rng }
import ../shapes { Field, Grouping, Shape, array, char, field, int32, int64, record, scalar }
import ./helpers { place_of }
import ./model {
  Member, Part, field_offsets, join, live_parts, members_offset, parts_of, random_shape, size_of,
  used_bytes,
}

// A shape in its plain layout, and the members that leave it the least padding.
data Original { shape: Shape, parts: List<Part>, fullest: List<Member> }

// A record of a few fields. Most are small, so that several arrays compete for the same padding.
fn Original.random(edit rng: Rng, with_tags: Bool) -> Original {
  shape = record(List.filled_by(1 + rng.below(6), number => Field {
    name: "top{number}",
    shape: random_field(edit rng, with_tags),
    is_untrusted: rng.below(3) == 0,
  }))

  parts = parts_of(shape)
  var original = Original { shape, parts, fullest: [] }
  for index, inner in reverse parts {
    :tagged(_, members) = inner.shape else continue
    choices = List.filled_by(members.size, position => Member { union: index, position })
    fullest = choices.max_by(choice => original.used([choice]).count(is_used => is_used))
    original.fullest.push(fullest else panic("a union has members"))
  }

  original
}

// The bytes that are in use while these members are active, and elsewhere the fullest ones.
fn Original.used(self, active: [Member]) -> List<Bool> {
  used_bytes(live_parts(@parts, active + @fullest), size_of(@shape), each => each.offset)
}

fn random_field(edit rng: Rng, with_tags: Bool) -> Shape {
  match rng.below(if with_tags { 6 } else { 4 }) {
    0 => [int32, int64][rng.below(2)]
    1 => random_text(edit rng)
    2 => {
      scalars = List.filled_by(1 + rng.below(2), number => {
        field("f{number}", [char, char, int32][rng.below(3)])
      })

      :group(Grouping.all[rng.below(4)], [field("text", random_text(edit rng))] + scalars)
    }
    3 | 4 => random_shape(edit rng, 1 + rng.below(3), with_tags)
    else => {
      members =
        List.filled_by(2, number => field("m{number}", random_shape(edit rng, rng.below(3), true)))
      value = field("value", :tagged(1 << rng.below(3), members))
      :group(Grouping.all[rng.below(3)], [field("text", random_text(edit rng)), value])
    }
  }
}

fn random_text(edit rng: Rng) -> Shape { array(char, 1 + rng.below(4)) }

fn end_of(inner: Part) -> Int { inner.offset + size_of(inner.shape) }

// How many bytes have to stay free after each field, by its path with no indexes.
type Wants = Map<Text, Int>

// Asks for a guard of `width` bytes for the array at `path`.
fn Original.ask(self, edit wants: Wants, path: Str, width: Int) {
  instances = @parts.filter(each => each.declared == path)
  rigid = instances[0].rigid else {
    wants[path] = width
    return
  }

  // Nothing moves in a union or a fixed record, so the guard is the padding that an overrun crosses
  // on its way out, and then whatever more it takes.
  ends = instances.filter(each => each.rigid == rigid).map(each => end_of(each))
  outer = @parts[rigid]
  used = @used(instances.flat_map(each => each.within))
  way_out = used[ends[ends.size - 1]..end_of(outer)]
  is_enclosed_by_padding = way_out.has(true) and ends.all(end => not used[end])
  if is_enclosed_by_padding { return }

  edit wanted = wants.get_or_insert(outer.declared, 0)
  wanted = max(wanted, width - way_out.count(is_used => not is_used))
}

fn guard_field(size: Int) -> Field { field("guard", scalar(:bytes, size, 1)) }

// The shape with its guards as fields, and how many bytes still have to stay free after it.
fn with_inner_guards(shape: Shape, path: Str, wants: Wants) -> (Shape, Int) {
  wanted = wants.get(path) else 0
  match shape {
    :array(element, 1) => {
      (guarded, owed) = with_inner_guards(element, "{path}[]", wants)
      (:array(guarded, 1), max(wanted, owed))
    }
    :array(element, count) => (:array(with_guards(element, "{path}[]", wants), count), wanted)
    :group(:record, fields) => {
      var guarded = List<Field>(), owed = 0
      for each in fields {
        if owed > 0 { guarded.push(guard_field(owed)) }
        (inner, inner_owed) = with_inner_guards(each.shape, join(path, each.name), wants)
        guarded.push(Field { ..each, shape: inner })
        owed = inner_owed
      }

      last = guarded.size - 1
      end = field_offsets(:record, guarded)[last] + size_of(guarded[last].shape)
      tail_padding = size_of(record(guarded)) - end
      (record(guarded), max(owed - tail_padding, 0))
    }
    :tagged(tag_size, members) => {
      var guarded = List<Field>(), reach = 0
      for each in members {
        (inner, owed) = with_inner_guards(each.shape, join(path, each.name), wants)
        guarded.push(Field { ..each, shape: inner })
        reach = max(reach, size_of(inner) + owed)
      }

      whole = Shape.tagged(tag_size, guarded)
      (whole, max(members_offset(tag_size, members) + reach - size_of(whole), 0))
    }
    else => (shape, wanted)
  }
}

// An element or a whole record has to hold all of its guards.
fn with_guards(shape: Shape, path: Str, wants: Wants) -> Shape {
  (guarded, owed) = with_inner_guards(shape, path, wants)
  if owed == 0 { guarded } else { record([field("value", guarded), guard_field(owed)]) }
}

// Expects the layout to have the model's size, and every scalar to be where the model has it.
fn Original.check(self, layout: Layout, wants: Wants) {
  guarded = with_guards(@shape, "", wants)
  expect layout.size == size_of(guarded)

  scalars = @parts.filter(each => each.shape is :scalar(_))
  expected =
    parts_of(guarded).filter(each => each.shape is :scalar(_) and not each.path.ends_with("guard"))
  expect scalars.map(each => place_of(layout, each.path).offset)
    == expected.map(each => each.offset)
}

test "with enough budget, a record gets just the bytes that its padding doesn't supply" (
  seed: u64,
) {
  var rng = random.new(seed)
  for round in 0..13 {
    original = Original.random(edit rng, with_tags: round >= 10)
    guard_size = 1 + rng.below(2) * rng.below(12)
    layout = plan(original.shape, Int.max_value(), guard_size)
    var wants = Wants()
    for risk in layout.risks { original.ask(edit wants, risk.path, guard_size) }
    original.check(layout, wants)
  }
}

// README.md's three steps. `arrays` are paths, riskiest first.
fn Original.spend(self, arrays: [Text], budget: Int, guard_size: Int) -> Wants {
  var wants = Wants()
  for path in arrays {
    instances = @parts.filter(each => each.declared == path)
    used = @used(instances.flat_map(each => each.within))
    has_padding = instances.all(each => used.get(end_of(each)) == false)
    if has_padding { @ask(edit wants, path, 1) }
  }

  var width = 1
  loop {
    for path in arrays {
      var trial = copy wants
      @ask(edit trial, path, width)
      if size_of(with_guards(@shape, "", trial)) <= budget { wants = trial }
    }

    if width == guard_size { return wants }
    width = min(2 * width, guard_size)
  }
}

test "an array keeps its own padding, and the rest of a tight budget goes in order of risk" (
  seed: u64,
) {
  var rng = random.new(seed)
  for round in 0..13 {
    original = Original.random(edit rng, with_tags: round >= 10)
    guard_size = 1 + rng.below(2) * rng.below(12)
    for spare in [0, rng.below(12), rng.below(60)] {
      budget = size_of(original.shape) + spare
      layout = plan(original.shape, budget, guard_size)
      original.check(
        layout,
        original.spend(layout.risks.map(risk => risk.path), budget, guard_size),
      )
    }
  }
}

test "with enough budget, no overrun gets out of a union or a fixed record unseen" (seed: u64) {
  var rng = random.new(seed)
  for _ in 0..10 {
    original = Original.random(edit rng, with_tags: false)
    layout = plan(original.shape, Int.max_value())
    for inner in original.parts {
      rigid = inner.rigid else continue
      if inner.shape is not :array(_, _) { continue }

      outer = original.parts[rigid]
      shift = place_of(layout, outer.path).offset - outer.offset
      expect layout.guards.any(
        guard => guard.end() > shift + end_of(inner) and guard.offset <= shift + end_of(outer)
      )
    }
  }
}
