// Lemmas for the agenda's claims.

part of agenda

// A combination is overdue exactly when it has a slot whose deadline has passed.
proof fn Agenda.lists_the_overdue<Event: Owned>(
  self,
  upgrades: Upgrades<Event>,
  backlog: Backlog<Event>,
) {
  require @lists(upgrades, backlog)
  claim every entity: Text, mark: Mark {
    if is_overdue(upgrades, backlog, entity, mark) {
      newest_slot(upgrades, backlog, entity) is some(slot)
        and @slots.has(slot)
        and if mark is :at(position) { slot.0 < position or position >= no_deadline }
    }
  }
}

pub proof fn Agenda.has_same_due<Event: Owned>(
  self,
  other: Agenda,
  upgrades: Upgrades<Event>,
  backlog: Backlog<Event>,
  has_ended: Bool,
) {
  require @is_same_as(other),
    is_agenda_of(self, upgrades, backlog),
    is_agenda_of(other, upgrades, backlog)
  claim @due(upgrades, backlog, has_ended) == other.due(upgrades, backlog, has_ended)

  prove if @slots.first() is some(mine) { other.slots.has(mine.key) }
  prove if other.slots.first() is some(theirs) { @slots.has(theirs.key) }
}
