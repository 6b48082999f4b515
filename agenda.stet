// Keeps the combinations that can fall back in the order that they will, so that finding the next
// doesn't take a search. It's worked out again on resuming, since the fallbacks may have changed.

part proofs/agenda

import sorted { SortedMap }
import ./backlog { Backlog }
import ./meaning { Mark, expires }
import ./upgrades { Upgrades }

// A combination's deadline, first source and entity, which compare in the order of falling back. A
// deadline can be more than the largest Int.
type Slot = (i128, Int, Text)

// This is later than any position plus any limit.
const no_deadline: i128 = 1 << 64

pub type Agenda {
  // Only an entity's newest combination has a slot, since the older ones have to wait for it.
  slots: SortedMap<Slot, ()>,

  // How many events at the back of the queue have been pushed and not yet reached. An event that a
  // combination has let out can look just like one of those.
  pub readonly unreached: Size,
}

// Returns none if no upgrade has a fallback, so that such a read does none of this work.
// Such a read doesn't count `unreached` either, so its checkpoints give none for that.
pub fn agenda_for<Event: Owned>(
  upgrades: Upgrades<Event>,
  backlog: Backlog<Event>,
  unreached: Size?,
) -> Agenda? {
  claim if unreached is some(count) {
    if result is some(agenda) { agenda.unreached == count }
  }

  claim if backlog.could_be_unreached(unreached else 0) { is_agenda_of(result, upgrades, backlog) }

  if not upgrades.has_fallbacks() { return none }

  var agenda = Agenda { slots: SortedMap.new(), unreached: unreached else backlog.most_unreached() }
  for entity, _ in backlog.open {
    invariant agenda.slots.is_valid() and every slot: Slot {
      agenda.slots.has(slot)
        == (not _rest.has(slot.2) and newest_slot(upgrades, backlog, slot.2) == slot)
    }

    agenda.add(newest_slot(upgrades, backlog, entity))
  }

  agenda
}

// Call this just after an event has been added to the queue.
pub fn Agenda.note_arrival(edit self) { @unreached += 1 }

// Call this just before the front event is worked on.
pub fn Agenda.note_reaching<Event: Owned>(edit self, backlog: Backlog<Event>) {
  require backlog.queue.size > 0

  @unreached = min(@unreached, backlog.queue.size - 1)
}

// Call this just before the front event opens a combination.
pub fn Agenda.note_opening<Event: Owned>(
  edit self,
  upgrades: Upgrades<Event>,
  backlog: Backlog<Event>,
) {
  require backlog.queue.size > 0

  front = backlog.queue[0]
  @remove(newest_slot(upgrades, backlog, front.entity))
  @add(slot_of(upgrades, front.entity, front.stage, front.sources[0]))
}

// Call this just before an entity's newest combination closes.
pub fn Agenda.note_closing<Event: Owned>(
  edit self,
  upgrades: Upgrades<Event>,
  backlog: Backlog<Event>,
  entity: Str,
) {
  @remove(newest_slot(upgrades, backlog, entity))
  stack = backlog.open[entity]
  if stack.get(stack.size - 2) is some(older) {
    @add(slot_of(upgrades, entity, older.stage, older.sources.list()[0]))
  }
}

// Returns the entity whose newest combination has to fall back before the read goes on, if any.
pub fn Agenda.due<Event: Owned>(
  self,
  upgrades: Upgrades<Event>,
  backlog: Backlog<Event>,
  has_ended: Bool,
) -> Text? {
  spec is_right = is_agenda_of(self, upgrades, backlog)
  claim if is_right and result is none {
    every entity: Text { not is_due(upgrades, backlog, @unreached, has_ended, entity) }
  }

  claim if is_right and result is some(chosen) {
    is_due(upgrades, backlog, @unreached, has_ended, chosen) and every entity: Text {
      if is_due(upgrades, backlog, @unreached, has_ended, entity) {
        goes_no_later(upgrades, backlog, chosen, entity)
      }
    }
  }

  proof if is_right { @lists_the_overdue(upgrades, backlog) }
  (earliest, _, entity) = (try @slots.first()).key
  front = backlog.queue.first() else {
    return if has_ended or earliest < try backlog.position { entity } else { none }
  }

  if earliest >= front.sources[0] { return none }
  if @unreached == backlog.queue.size { return entity }

  // The front event is on its way already, so other entities wait. But if it's too late for its own
  // entity's combination, so is all that follows it.
  (deadline, _, owner) = try newest_slot(upgrades, backlog, front.entity)
  if deadline < front.sources[0] { owner } else { none }
}

fn Agenda.add(edit self, take slot: Slot?) {
  if take slot is some(key) { _ = @slots.put(key, ()) }
}

fn Agenda.remove(edit self, slot: Slot?) {
  if slot is some(key) { _ = @slots.remove(key) }
}

fn newest_slot<Event: Owned>(
  upgrades: Upgrades<Event>,
  backlog: Backlog<Event>,
  entity: Str,
) -> Slot? {
  newest = try backlog.open.get(entity)?.last()
  slot_of(upgrades, entity, newest.stage, newest.sources.list()[0])
}

fn slot_of<Event: Owned>(upgrades: Upgrades<Event>, entity: Str, stage: Int, first: Int) -> Slot? {
  fallback = try upgrades.fallback_at(stage)
  deadline = if fallback.limit is some(limit) { i128(first) + limit } else { no_deadline }
  (deadline, first, entity)
}

// There's an agenda exactly if there are fallbacks, and it's up to date.
pub spec fn is_agenda_of<Event: Owned>(
  agenda: Agenda?,
  upgrades: Upgrades<Event>,
  backlog: Backlog<Event>,
) -> Bool {
  (agenda is not none) == upgrades.has_fallbacks()
    and if agenda is some(kept) {
      backlog.could_be_unreached(kept.unreached) and kept.lists(upgrades, backlog)
    }
}

spec fn Agenda.lists<Event: Owned>(
  self,
  upgrades: Upgrades<Event>,
  backlog: Backlog<Event>,
) -> Bool {
  @slots.is_valid() and every slot: Slot {
    @slots.has(slot) == (newest_slot(upgrades, backlog, slot.2) == slot)
  }
}

// The two can only differ in how their slots are laid out in memory.
pub spec fn Agenda.is_same_as(self, other: Agenda) -> Bool {
  @unreached == other.unreached and every slot: Slot { @slots.has(slot) == other.slots.has(slot) }
}

// The entity's newest combination has to fall back before the read goes on.
pub spec fn is_due<Event: Owned>(
  upgrades: Upgrades<Event>,
  backlog: Backlog<Event>,
  unreached: Int,
  has_ended: Bool,
  entity: Str,
) -> Bool {
  front = backlog.queue.first()
    else return is_overdue(upgrades, backlog, entity, last_mark(backlog, has_ended))
  (front.entity == entity or unreached == backlog.queue.size)
    and is_overdue(upgrades, backlog, entity, :at(front.sources[0]))
}

// Compares two entities' newest combinations: the earliest deadline goes first, those with no limit
// go last, and in a tie the older goes first.
spec fn goes_no_later<Event: Owned>(
  upgrades: Upgrades<Event>,
  backlog: Backlog<Event>,
  one: Str,
  other: Str,
) -> Bool {
  (stage, first) = backlog.head(one) else return false
  (other_stage, other_first) = backlog.head(other) else return false
  match (upgrades.fallback_at(stage)?.limit, upgrades.fallback_at(other_stage)?.limit) {
    (some(limit), some(other_limit)) => first + limit < other_first + other_limit
      or (first + limit == other_first + other_limit and first <= other_first)
    (some(_), none) => true
    (none, some(_)) => false
    (none, none) => first <= other_first
  }
}

// The mark is too late for the entity's newest combination.
pub spec fn is_overdue<Event: Owned>(
  upgrades: Upgrades<Event>,
  backlog: Backlog<Event>,
  entity: Str,
  mark: Mark,
) -> Bool {
  backlog.open.get(entity)?.last() is some(newest)
    and upgrades.list.get(newest.stage) is some(upgrade)
    and expires(upgrade.action, newest.sources.list()[0], mark)
}

// How far the stream is known to go. No position is too late for anything before the first push.
pub spec fn last_mark<Event: Owned>(backlog: Backlog<Event>, has_ended: Bool) -> Mark {
  if has_ended { :end } else { :at(backlog.position else Int.min_value()) }
}
