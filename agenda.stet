// Keeps the combinations that can fall back in the order that they will, so that finding the next
// doesn't take a search. It's worked out again on resuming, since the fallbacks may have changed.

import sorted { SortedMap }
import ./backlog { Backlog }
import ./upgrades { Upgrades }

// A combination's first source and its entity, which compare in the order of falling back.
pub type Slot = (Int, Text)

// Only an entity's newest combination has a slot, since the older ones have to wait for it.
pub type Agenda { slots: SortedMap<Slot, ()> }

// Returns none if no upgrade has a fallback, so that such a read does none of this work.
pub fn agenda_for<Event: Owned>(upgrades: Upgrades<Event>, backlog: Backlog<Event>) -> Agenda? {
  if not upgrades.has_fallbacks() { return none }

  var agenda = Agenda { slots: SortedMap.new() }
  for entity, _ in backlog.open { agenda.add(newest_slot(upgrades, backlog, entity)) }
  agenda
}

// Call this just before the front event opens a combination.
pub fn Agenda.note_opening<Event: Owned>(
  edit self,
  upgrades: Upgrades<Event>,
  backlog: Backlog<Event>,
) {
  require backlog.queue.size > 0

  front = backlog.queue[0]
  @remove(newest_slot(upgrades, backlog, front.entity))
  @add(slot_of(upgrades, front.entity, front.stage, front.sources[0]))
}

// Call this just before an entity's newest combination closes.
pub fn Agenda.note_closing<Event: Owned>(
  edit self,
  upgrades: Upgrades<Event>,
  backlog: Backlog<Event>,
  entity: Str,
) {
  require backlog.open.has(entity)

  @remove(newest_slot(upgrades, backlog, entity))
  stack = backlog.open[entity]
  if stack.get(stack.size - 2) is some(older) {
    @add(slot_of(upgrades, entity, older.stage, older.sources[0]))
  }
}

// Returns the entity whose newest combination has to fall back before the read goes on, if any.
pub fn Agenda.due<Event: Owned>(self, backlog: Backlog<Event>, has_ended: Bool) -> Text? {
  (_, entity) = (try @slots.first()).key
  if has_ended and backlog.queue.size == 0 { entity } else { none }
}

fn Agenda.add(edit self, take slot: Slot?) {
  if take slot is some(key) { _ = @slots.put(key, ()) }
}

fn Agenda.remove(edit self, slot: Slot?) {
  if slot is some(key) { _ = @slots.remove(key) }
}

fn newest_slot<Event: Owned>(
  upgrades: Upgrades<Event>,
  backlog: Backlog<Event>,
  entity: Str,
) -> Slot? {
  newest = try backlog.open.get(entity)?.last()
  slot_of(upgrades, entity, newest.stage, newest.sources[0])
}

fn slot_of<Event: Owned>(upgrades: Upgrades<Event>, entity: Str, stage: Int, first: Int) -> Slot? {
  _ = try upgrades.fallback_at(stage)
  (first, entity)
}
