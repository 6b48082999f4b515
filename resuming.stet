// Takes a reader's checkpoint, and makes a reader from one.

part of upgrader

// Returns a checkpoint for the point just after the last event that was emitted. It can be taken at
// any time, and copies everything that the reader holds now.
pub fn Reader.checkpoint(self) -> Checkpoint<Event> {
  Checkpoint {
    upgrades: @upgrades.labels(),
    backlog: Versioned(@backlog),
    carried: Versioned(@carried),
    emitted: @emitted,
    has_ended: @has_ended,
    unreached: @agenda?.unreached,
    is_stuck_on_format: @is_stuck_on_format,
  }
}

// Carries on from a checkpoint. Push it the stored events that come after its `position()`. A
// checkpoint is damaged if it's out of order, or has events that would then be pushed again.
//
// The list has to begin with the checkpoint's upgrades, and may have more after them. Each event
// that's held goes on from where it was, and then meets those. Once an event has come out, none of
// them can be a carry or a combine.
pub fn Reader.resume(
  take upgrades: Upgrades<Event>,
  take checkpoint: Checkpoint<Event>,
) -> Reader<Event> fails BadCheckpoint {
  spec given = old checkpoint
  spec own = (old upgrades).leading(given.upgrades.size)
  spec is_intact = given.upgrades.is_prefix_of((old upgrades).labels())
    and is_sound(own, given.backlog.value, given.carried.value, given.emitted)
    and given.backlog.value.could_be_unreached(given.unreached else 0)
  spec has_missed = given.emitted > 0 and any stage, upgrade in (old upgrades).list {
    stage >= given.upgrades.size and upgrade.action is :carry(_, _) | :combine(_, _, _)
  }

  claim succeeds == (is_intact and not has_missed)
  claim (fails :missed_events(_)) == (is_intact and has_missed)

  // `is_sound` shares `could_carry` with the code, so this says what that has to rule out.
  claim if succeeds {
    every stage, upgrade in own.list {
      upgrade.action is :carry(_, _) or given.carried.value[stage].size == 0
    }
  }

  spec is_retried = given.is_stuck_on_format and (old upgrades).list.size > given.upgrades.size
  claim if succeeds {
    result.runs(old upgrades)
      and result.position() == given.backlog.value.position
      and result.emitted == given.emitted
      and result.has_ended == given.has_ended
      and (is_retried or result.goes_on_from(given))
  }

  // What's held meets the rest of its own upgrades, and then each added one, once and in order.
  claim if succeeds {
    every entity: Text, later: Stream<Event> {
      if not is_retried or result.could_get(later) {
        identical(
          result.story(entity, later),
          story_with_added(old upgrades, given.stations(entity), later),
        )
      }
    }
  }

  Checkpoint { upgrades: saved, emitted, has_ended, unreached, is_stuck_on_format, .. } = checkpoint
  backlog = (take checkpoint.backlog).value
  var carried = (take checkpoint.carried).value
  labels = upgrades.labels()
  if not labels.starts_with(saved) { fail :other_upgrades(saved, labels) }

  // It has to fit its own upgrades, or an event could start beyond an added one and miss it.
  if not backlog.fits(upgrades.combines()[..saved.size]) { fail :damaged }
  if not backlog.is_orderly() or carried.size != saved.size { fail :damaged }
  carried.grow_to(labels.size, Map<Text, Event>())
  if not upgrades.could_carry(carried) { fail :damaged }
  if unreached is some(count) and count > backlog.most_unreached() { fail :damaged }

  // Without a position, the user would push the whole stream again.
  has_begun = emitted > 0 or carried.any(values => values.size > 0)
  if has_begun and backlog.position is none { fail :damaged }

  if emitted > 0
      and upgrades.list[saved.size..].first_where(each => each.needs_earlier_events())
        is some(added) {
    fail :missed_events(added.name)
  }

  agenda = agenda_for(upgrades, backlog, unreached)
  var reader = Reader {
    backlog_room: Room.around(backlog.entries()),
    carried_room: Room.around(count_carried(carried)),
    upgrades,
    backlog,
    carried,
    emitted,
    has_ended,
    agenda,
    is_stuck_on_format,
  }

  proof added_upgrades_come_last(given, reader)

  // With the longer list, the call that failed would have gone on, and `abandon` can tell.
  if is_stuck_on_format and labels.size > saved.size {
    reader.is_stuck_on_format = false
    _ = reader.prepare_front() catch _ { false }
  }

  reader
}
