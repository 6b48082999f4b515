// Takes a reader's checkpoint, and makes a reader from one.

part of upgrader

// Returns a checkpoint for the point just after the last event that was emitted. It can be taken at
// any time, and copies everything that the reader holds now.
pub fn Reader.checkpoint(self) -> Checkpoint<Event> {
  Checkpoint {
    upgrades: @upgrades.labels(),
    backlog: Versioned(@backlog),
    carried: Versioned(@carried),
    emitted: @emitted,
    has_ended: @has_ended,
    unreached: @agenda?.unreached,
    is_outdated: @is_outdated,
  }
}

// Carries on from a checkpoint. Push it the stored events that come after its `position()`. A
// checkpoint is damaged if it's out of order, or has events that would then be pushed again.
//
// The list has to begin with the checkpoint's upgrades, and may have more after them. Each event
// that's held goes on from where it was, and then meets those. Once an event has come out, none of
// them can be a carry or a combine.
pub fn Reader.resume(
  take upgrades: Upgrades<Event>,
  take checkpoint: Checkpoint<Event>,
) -> Reader<Event> fails BadCheckpoint {
  spec given = old checkpoint
  spec own = (old upgrades).leading(given.upgrades.size)
  spec is_intact = given.upgrades.is_prefix_of((old upgrades).labels())
    and is_sound(own, given.backlog.value, given.carried.value, given.emitted)
    and given.backlog.value.could_be_unreached(given.unreached else 0)
  spec has_missed = given.emitted > 0 and any stage, upgrade in (old upgrades).list {
    stage >= given.upgrades.size and upgrade.action is :carry(_, _) | :combine(_, _, _)
  }

  claim succeeds == (is_intact and not has_missed)
  claim (fails :missed_events(_)) == (is_intact and has_missed)

  // Only a carry is ever given carried values.
  claim if succeeds {
    every stage, upgrade in own.list {
      upgrade.action is :carry(_, _) or given.carried.value[stage].size == 0
    }
  }

  spec is_retried = given.is_outdated and (old upgrades).list.size > given.upgrades.size
  claim if succeeds {
    result.runs(old upgrades)
      and result.position() == given.backlog.value.position
      and result.emitted == given.emitted
      and result.has_ended == given.has_ended
      and (is_retried or result.goes_on_from(given))
  }

  // What's held meets the rest of its own upgrades, and then each added one, once and in order.
  claim if succeeds {
    every entity: Text, later: Stream<Event> {
      if not is_retried or result.could_get(later) {
        identical(
          result.story(entity, later),
          story_with_added(old upgrades, given.stations(entity), later),
        )
      }
    }
  }

  labels = upgrades.labels()
  if not labels.starts_with(checkpoint.upgrades) {
    fail :other_upgrades(checkpoint.upgrades, labels)
  }

  if not checkpoint.is_intact(upgrades) { fail :damaged }
  if checkpoint.added_too_late(upgrades) is some(name) { fail :missed_events(name) }

  has_added = labels.size > checkpoint.upgrades.size
  Checkpoint { emitted, has_ended, unreached, is_outdated, .. } = checkpoint
  backlog = (take checkpoint.backlog).value
  var carried = (take checkpoint.carried).value
  carried.grow_to(labels.size, Map<Text, Event>())
  var reader = Reader {
    agenda: agenda_for(upgrades, backlog, unreached),
    backlog_room: rooms.around(backlog.entries()),
    carried_room: rooms.around(count_carried(carried)),
    upgrades,
    backlog,
    carried,
    emitted,
    has_ended,
    is_outdated,
  }

  proof added_upgrades_come_last(given, reader)
  if is_outdated and has_added { reader.retry_front() }
  reader
}

// Whether a reader could have made the checkpoint. It has to fit its own upgrades and not just the
// longer list, or an event could start beyond an added one and miss it.
fn Checkpoint.is_intact(self, upgrades: Upgrades<Event>) -> Bool {
  require @upgrades.size <= upgrades.list.size

  backlog = @backlog.value
  carried = @carried.value

  // Without a position, the user would push the whole stream again.
  has_begun = @emitted > 0 or carried.any(values => values.size > 0)
  (backlog.position is not none or not has_begun)
    and backlog.fits(upgrades.combines()[..@upgrades.size])
    and backlog.is_orderly()
    and not (@unreached is some(count) and count > backlog.most_unreached())
    and carried.size == @upgrades.size
    and every stage, values in carried {
      values.size == 0 or upgrades.list[stage].action is :carry(_, _)
    }
}

// Names the first added upgrade that would need events which have already come out, if any.
fn Checkpoint.added_too_late(self, upgrades: Upgrades<Event>) -> Text? {
  if @emitted == 0 { return none }
  upgrades.list[@upgrades.size..].first_where(added => added.needs_earlier_events())?.name
}

// Takes an event that was stuck in an old format through the added upgrades. With those, the call
// that failed would have gone on, and `abandon` can tell.
fn Reader.retry_front(edit self) {
  @is_outdated = false
  _ = @prepare_front() catch _ { false }  // If it's still stuck, `next` will say so.
}
