// What it means for a backlog to lose nothing, and to give no entity another's events.

part of backlog

// The backlog has an event or a part, for this entity, that was made from the stored event at
// `source`.
pub spec fn Backlog.holds(self, entity: Str, source: Int) -> Bool {
  (any pending in @queue { pending.entity == entity and pending.sources.has(source) })
    or (@open.get(entity) is some(stack) and any combination in stack { combination.holds(source) })
}

spec fn Combination.holds(self, source: Int) -> Bool {
  @sources.list().has(source) or any each in @waiting { each.sources.has(source) }
}

// Nothing that's held comes from after the backlog's position.
pub spec fn Backlog.has_read_all(self) -> Bool {
  every entity: Text, source: Int {
    if @holds(entity, source) { @has_read(source) }
  }
}

pub spec fn holds_the_same<Event: Owned>(before: Backlog<Event>, after: Backlog<Event>) -> Bool {
  every entity: Text, source: Int { before.holds(entity, source) == after.holds(entity, source) }
}

// What was held before is exactly what's held after, along with these sources of one entity.
pub spec fn holds_all_but<Event: Owned>(
  before: Backlog<Event>,
  after: Backlog<Event>,
  owner: Str,
  removed: [Int],
) -> Bool {
  every entity: Text, source: Int {
    before.holds(entity, source)
      == (after.holds(entity, source) or (entity == owner and removed.has(source)))
  }
}
