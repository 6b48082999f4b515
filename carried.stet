// Keeps the events that the carries are carrying forward.

part of upgrader

// For each upgrade in the list, the event that it's carrying forward for each entity.
type Carried<Event: Owned> = List<Map<Text, Event>>

fn count_carried<Event: Owned>(carried: Carried<Event>) -> Size {
  carried.sum(values => values.size)
}

// Stops the upgrade at `stage` from carrying anything for an entity.
fn forget<Event: Owned>(edit carried: Carried<Event>, stage: Size, entity: Str, edit room: Room) {
  // Nothing else removes a value, so the room needn't be told of each one that's remembered.
  _ = carried[stage].swap_remove(entity)
  entries = count_carried(carried)
  room = rooms.grown(room, entries)
  if rooms.is_mostly_empty(room, entries) {
    shrink_carried(edit carried)
    room = entries
  }
}

fn shrink_carried<Event: Owned>(edit carried: Carried<Event>) {
  claim carries_the_same(old carried, carried)

  for edit values in carried { values.shrink_to_fit() }
}

spec fn carries_the_same<Event: Owned>(before: Carried<Event>, after: Carried<Event>) -> Bool {
  before.size == after.size and every stage, values in after {
    values.size == before[stage].size
      and every entity: Text { identical(values.get(entity), before[stage].get(entity)) }
  }
}
