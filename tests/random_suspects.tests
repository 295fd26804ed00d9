// Damages random shapes that have many arrays, and expects each report's suspects to be those of a
// slow model, which lists every field of every record and goes by the words of NOTES.md.
import fieldguards { Damage, Layout, Span, Suspect, plan }
import random { Rng }
import ../shapes { Field, Shape, array, char, field, int8, tagged_union }
import ./helpers { fresh, place_of }
import ./model {
  Part, alignment_of, dense_shape, holds_tags, join, parts_of, random_shape, size_of,
}
import ./tagged_model { Model }

const slots = 5

// An array, a tag or a scalar that isn't an element. Only an array has a score.
data Instance { suspect: Suspect, declared: Text, end: Int, score: Int? }

// All that's in the scanned records. `checks` has their guards and bad tags, in order.
data Survey { first_at: Int, instances: List<Instance>, checks: List<Span> }

// The room that a part takes once the guards are in.
fn room_of(layout: Layout, path: Str, shape: Shape) -> Int {
  start = place_of(layout, path).offset
  match shape {
    :scalar(own) => own.size
    :array(element, 1) => room_of(layout, "{path}[0]", element)
    :array(_, count) => count * (place_of(layout, "{path}[1]").offset - start)
    :group(_, fields) | :tagged(_, fields) => {
      ends = fields.map(each => {
        inner = join(path, each.name)
        place_of(layout, inner).offset + room_of(layout, inner, each.shape)
      })

      ((ends.max() else panic("it has fields")) - start).round_up(alignment_of(shape))
    }
  }
}

fn instance_of(layout: Layout, at: Int, inner: Part) -> Instance? {
  size = match inner.shape {
    :tagged(tag_size, _) => tag_size
    :scalar(own) if not inner.path.ends_with("]") => own.size
    :array(_, _) => room_of(layout, inner.path, inner.shape)
    else => return none
  }

  Instance {
    suspect: Suspect { record_at: at, path: inner.path },
    declared: inner.declared,
    end: at + place_of(layout, inner.path).offset + size,
    score: layout.risks.first_where(risk => risk.path == inner.declared)?.score,
  }
}

fn Survey.new(layout: Layout, model: Model, memory: [u8], first_at: Int) -> Survey {
  var instances = List<Instance>(), checks = List<Span>()
  for at in first_at..memory.size by layout.size {
    state = model.state(memory, at)
    instances.append(state.live.filter_map(inner => instance_of(layout, at, inner)))
    for guard in layout.guards_now(memory, at) {
      checks.push(Span { ..guard, offset: at + guard.offset })
    }

    for union in state.bad {
      :tagged(tag_size, _) = union.shape else panic("it's a tagged union")
      checks.push(Span { offset: at + model.offset_of(union), size: tag_size })
    }
  }

  Survey { first_at, instances, checks: checks.sorted_by(check => check.offset) }
}

fn Survey.check_before(self, check: Span) -> Span? {
  @checks.last_where(each => each.offset < check.offset)
}

// The fields that could have reached a check, and gone on to `last`, without crossing another.
fn Survey.nearby(self, check: Span, last: Int) -> List<Suspect> {
  low = @check_before(check).map(each => each.end()) else @first_at
  var arrays = @instances.filter(each => each.score is not none and low <= each.end <= last)
  arrays = arrays.filter(each => {
    not arrays.any(other => other.declared == each.declared and other.end > each.end)
  })

  arrays.sort_by(each => (each.end < check.offset, -(each.score else 0), -each.end))
  scalars = @instances.filter(each => each.score is none and each.end == check.offset)
  (arrays + scalars).map(each => each.suspect)
}

// The offsets of the first and the last byte that changed.
fn reach_of(damage: Damage) -> (Int, Int) {
  if damage.bad_tag is not none { return (damage.guard.offset, damage.guard.end() - 1) }
  (damage.bytes[0].offset, damage.bytes[damage.bytes.size - 1].offset)
}

// Every suspect, likeliest first. `earlier` is the report before this one.
fn Survey.suspects(self, damage: Damage, earlier: Damage?) -> List<Suspect> {
  (first, last) = reach_of(damage)
  before = @check_before(damage.guard)
  var suspects = @nearby(damage.guard, last)
  if earlier is some(other)
      and other.guard == before
      and reach_of(other).1 == other.guard.end() - 1
      and first == damage.guard.offset {
    suspects.insert(0, other.suspects[0])
  }

  if not suspects.is_empty() { return suspects }
  if before is some(guard) and guard.offset >= damage.record_at { return @nearby(guard, first) }
  @instances.filter(each => each.score is none and each.end == last + 1).map(each => each.suspect)
}

// Up to 14 fields or members, of which many are strings.
fn crowded_shape(edit rng: Rng) -> Shape {
  var fields = List<Field>()
  for number in 0..1 + rng.below(14) {
    shape = if rng.below(2) == 0 {
      array(char, 1 + rng.below(4))
    } else {
      random_shape(edit rng, rng.below(4), with_tags: true)
    }

    fields.push(Field { ..field("f{number}", shape), is_untrusted: rng.below(4) == 0 })
  }

  shape: Shape = match rng.below(4) {
    0 => :group(:record, fields)
    1 => :group(:packed, fields)
    2 if not fields.any(each => holds_tags(each.shape)) => :group(:union, fields)
    else => :tagged(1, fields)
  }

  if rng.below(4) == 0 { array(shape, 1 + rng.below(3)) } else { shape }
}

// Only one of its members leaves room for a guard, so the guard before may be records away.
fn seldom_guarded_shape(edit rng: Rng) -> Shape {
  size = 2 + rng.below(8)
  members =
    List.filled_by(1 + rng.below(5), number => field("m{number}", dense_shape(edit rng, size)))
  shape = tagged_union(1, members + [field("flag", int8)])
  if rng.below(4) == 0 { array(shape, 1 + rng.below(3)) } else { shape }
}

// Switches some members, and then overwrites a byte, a few or very many.
fn disturb(layout: Layout, model: Model, edit memory: [u8], edit rng: Rng) {
  for at in 0..memory.size by layout.size {
    for inner in model.parts {
      :tagged(_, members) = inner.shape else continue
      member = members[rng.below(members.size)].name
      place_of(layout, inner.path).switch(edit memory, at, member) catch :inactive(_) {}
    }
  }

  for _ in 0..1 + rng.below(6) {
    start = rng.below(memory.size)
    size = 1 + rng.below(min([1, 8, memory.size][rng.below(3)], memory.size - start))
    memory[start..start + size].fill([u8(0), 1, 'A', 0xff][rng.below(4)])
  }
}

test "a report names the model's first eight suspects once each, and says if there are others" (
  seed: u64,
) {
  var rng = random.new(seed)
  var shape = if rng.below(3) == 0 {
    seldom_guarded_shape(edit rng)
  } else {
    crowded_shape(edit rng)
  }

  while parts_of(shape).size > 150 { shape = crowded_shape(edit rng) }
  layout = plan(shape, size_of(shape) + rng.below(2) * rng.below(16), 1 + rng.below(3))
  model = Model.new(shape, layout, 0)
  for first_slot in [0, 0, 1] {
    var memory = fresh(layout, slots)
    disturb(layout, model, edit memory, edit rng)
    survey = Survey.new(layout, model, memory, first_slot * layout.size)
    report = layout.scan(memory, survey.first_at, slots - first_slot)
    for index, damage in report {
      all = Set.of(survey.suspects(damage, report.get(index - 1))).keys()
      expect not all.is_empty() and damage.suspects == all.first_items(8)
      expect damage.has_other_suspects == (all.size > 8)
      expect "{damage}".ends_with(", or others") == (all.size > 8)
    }
  }
}
