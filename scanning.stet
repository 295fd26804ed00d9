// Goes through the records from `start` up to `end`, and makes a report of each damaged guard and
// each bad tag.

import ./blame { Checkpoints }
import ./patterns { ChangedByte, GuardMasks, are_in_order }
import ./regions { read_tag }
import ./reports { Damage, reported_bytes }
import ./search { Scene }
import ./spans { Span }
import ./tagged
import ./tagged_records { TaggedRecords }

// Scans records that have no tagged union, so that each has the same `guards`.
internal fn scan_untagged(
  scene: Scene,
  masks: GuardMasks,
  guards: [Span],
  start: Size,
  end: Size,
) -> List<Damage> {
  proved require masks.tiles(start, end), end <= scene.memory.size
  claim masks.are_listed_in(reported_bytes(result), scene.memory, start, end, end)
  claim every damage in result { not damage.bytes.is_empty() }
  claim every damage in result { damage.is_brief() }

  var found = List<Damage>(), next = start
  while masks.first_damaged(scene.memory, next, end) is some(at) {
    // The records before `next` are done, and their changed bytes are listed.
    invariant masks.tiles(start, next), masks.tiles(next, end)
    invariant masks.are_listed_in(reported_bytes(found), scene.memory, start, end, next)

    // The search from `next` finds what one from `start` would, and stops at a whole record.
    proof {
      patterns.skips_records(masks, start, next, end)
      patterns.tiles_join(masks, start, next, at)
      patterns.record_is_checked(masks, scene.memory, start, at, end)
      patterns.record_is_next(masks, start, at, end)
    }

    changed = masks.changed_bytes(scene.memory, at)
    earlier_end = at - masks.record_size + guards[guards.size - 1].end()
    add_damage(edit found, scene, Checkpoints { at, spans: guards, earlier_end }, changed)
    next = at + masks.record_size
  }

  proof patterns.skips_records(masks, start, next, end)
  found
}

// Scans records whose guards depend on their tags.
internal fn scan_tagged(
  scene: Scene,
  records: TaggedRecords,
  start: Size,
  end: Size,
) -> List<Damage> {
  proved require records.tiles(start, end), end <= scene.memory.size
  claim records.are_listed(reported_bytes(result), scene.memory, start, end, end)
  claim every damage in result { not damage.bytes.is_empty() or damage.bad_tag is not none }
  claim every damage in result { damage.is_brief() }

  var found = List<Damage>(), at = start, earlier_end: Int = start
  while at < end {
    invariant records.are_listed(reported_bytes(found), scene.memory, start, end, at)

    proof tagged_records.record_is_next(records, scene.memory, start, at, end)

    record = scene.memory[at..at + records.region.size]
    match tagged.inspect(records.region, record, records.pattern(at)) {
      :intact(none) => {}
      :intact(some(guard_end)) => earlier_end = at + guard_end
      :damaged => {
        changed = tagged.changed_bytes(records.region, record, records.pattern(at))
        proof tagged_records.record_is_listed(
          records,
          reported_bytes(found),
          changed,
          scene.memory,
          start,
          at,
          end,
        )
        bad_tags = tagged.bad_tags(records.region, record)
        spans = (tagged.guards(records.region, record) + bad_tags).sorted_by(span => span.offset)
        add_tagged_damage(
          edit found,
          scene,
          Checkpoints { at, spans, earlier_end },
          changed,
          bad_tags,
        )
        earlier_end = at + spans[spans.size - 1].end()
      }
    }

    at += records.region.size
  }

  found
}

// Adds a report for each guard of a record that has some of these changed bytes.
fn add_damage(
  edit found: List<Damage>,
  scene: Scene,
  checkpoints: Checkpoints,
  changed: [ChangedByte],
) {
  claim reported_bytes(found) == reported_bytes(old found) + changed
  claim every damage in found { (old found).has(damage) or not damage.bytes.is_empty() }
  claim every damage in found { (old found).has(damage) or damage.is_brief() }

  by_guard = changed.chunks_by(byte => checkpoints.number_at(byte.offset))
  for index, bytes in by_guard {
    invariant reported_bytes(found)
      == reported_bytes(old found) + by_guard[..index].flat_map(each => each)

    number = checkpoints.number_at(bytes[0].offset)
    lineup = blame.suspects(
      scene,
      found,
      checkpoints,
      number,
      bytes[0].offset,
      bytes[bytes.size - 1].offset,
    )
    found.push(Damage.of_guard(checkpoints.at, checkpoints.span(number), bytes, lineup))
  }
}

// The same, with a report for each of the record's bad tags among them, in order.
fn add_tagged_damage(
  edit found: List<Damage>,
  scene: Scene,
  checkpoints: Checkpoints,
  changed: [ChangedByte],
  bad_tags: [Span],
) {
  claim reported_bytes(found) == reported_bytes(old found) + changed
  claim every damage in found {
    (old found).has(damage) or not damage.bytes.is_empty() or damage.bad_tag is not none
  }

  claim every damage in found { (old found).has(damage) or damage.is_brief() }

  var rest = changed
  for in_record in bad_tags {
    invariant reported_bytes(found) + rest == reported_bytes(old found) + changed

    tag = Span { ..in_record, offset: checkpoints.at + in_record.offset }
    before = rest.partition_point(byte => byte.offset < tag.offset)
    add_damage(edit found, scene, checkpoints, rest[..before])
    rest = rest[before..]
    lineup = blame.suspects_of_tag(scene, found, checkpoints, tag)
    found.push(
      Damage.of_bad_tag(checkpoints.at, tag, read_tag(scene.memory, tag.offset, tag.size), lineup)
    )
  }

  add_damage(edit found, scene, checkpoints, rest)
}
