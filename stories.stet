// What a reader has yet to tell about each entity, in the terms of meaning.stet.

part of upgrader

// The rest of the entity's story, if `later` is the rest of its stored events. No other entity's
// events or carried values go into it.
internal spec fn Reader.story(self, entity: Str, later: Stream<Event>) -> [Line<Event>] {
  opaque

  story_from(@upgrades, @stations(entity), later)
}

spec fn Reader.stations(self, entity: Str) -> [Station<Event>] {
  opaque

  claim result.size == @upgrades.list.size + 1 and every stage, station in result {
    identical(station.kept, @kept(entity, stage))
      and identical(station.queued, @backlog.queued(entity, stage))
  }

  range_list(0, @upgrades.list.size + 1)
    .map(stage => Station { kept: @kept(entity, stage), queued: @backlog.queued(entity, stage) })
}

spec fn Reader.kept(self, entity: Str, stage: Int) -> Kept<Event> {
  Kept { carried: @carried.get(stage)?.get(entity), open: @backlog.gathered(entity, stage) }
}

// Where the entity stood at each of the checkpoint's own upgrades, and after the last.
spec fn Checkpoint.stations(self, entity: Str) -> [Station<Event>] {
  range_list(0, @upgrades.size + 1).map(stage => Station {
    kept: Kept {
      carried: @carried.value.get(stage)?.get(entity),
      open: @backlog.value.gathered(entity, stage),
    },
    queued: @backlog.value.queued(entity, stage),
  })
}

// How far the stream is known to go.
internal spec fn Reader.mark(self) -> Mark { last_mark(@backlog, @has_ended) }

// The stream could go on in this way.
internal spec fn Reader.could_get(self, later: Stream<Event>) -> Bool {
  if @has_ended { return later.items.size == 0 and later.last is :end }
  position = @backlog.position else return true
  (every item in later.items { item.place() > position })
    and if later.last is :at(last) { last >= position }
}

// The rest of the entity's story, if nothing more happens to the stream.
internal spec fn Reader.story_so_far(self, entity: Str) -> [Line<Event>] {
  @story(entity, Stream { items: [], last: @mark() })
}

// The entity's newest combination has to fall back before the read goes on.
spec fn Reader.is_due(self, entity: Str) -> Bool {
  is_due(@upgrades, @backlog, @agenda?.unreached else 0, @has_ended, entity)
}

spec fn Reader.has_nothing_due(self) -> Bool {
  every entity: Text { not @is_due(entity) }
}

// The read has reached the front event, which isn't too late for its entity's newest combination.
spec fn Reader.is_at_front(self) -> Bool {
  @backlog.queue.first() is some(front)
    and (@agenda?.unreached else 0) < @backlog.queue.size
    and not is_overdue(@upgrades, @backlog, front.entity, :at(front.sources[0]))
}

// Nobody's story has changed, whatever the rest of the stream holds.
internal spec fn same_stories<Event: Owned + Copy>(
  before: Reader<Event>,
  after: Reader<Event>,
) -> Bool {
  every entity: Text, later: Stream<Event> {
    if before.could_get(later) {
      identical(before.story(entity, later), after.story(entity, later))
    }
  }
}

// The reader has taken in its owner's next stored event, and nobody's story has changed.
internal spec fn takes_in<Event: Owned + Copy>(
  before: Reader<Event>,
  after: Reader<Event>,
  owner: Str,
  item: Item<Event>,
) -> Bool {
  every entity: Text, later: Stream<Event> {
    identical(
      before.story(entity, if entity == owner { later.led_by([item]) } else { later }),
      after.story(entity, later),
    )
  }
}

// The line was next in its owner's story, and is all that has gone from anyone's.
internal spec fn tells<Event: Owned + Copy>(
  before: Reader<Event>,
  after: Reader<Event>,
  owner: Str,
  line: Line<Event>,
) -> Bool {
  every entity: Text, later: Stream<Event> {
    rest = after.story(entity, later)
    if before.could_get(later) {
      identical(before.story(entity, later), if entity == owner { [line] + rest } else { rest })
    }
  }
}

// The report gives this line of the entity's story in full.
internal spec fn Unfinished.is_line(self, entity: Str, line: Line<Event>) -> Bool {
  @entity == entity and identical(line, Line<Event>.unfinished(@upgrade, @gathered()))
}

spec fn Unfinished.gathered(self) -> Gathered<Event> {
  Gathered {
    parts: @parts,
    sources: @sources,
    waiting: @waiting.map(each => Item { sources: each.sources, event: each.event }),
  }
}

// What the front event's next upgrade does with it.
spec fn Reader.front_turn(self) -> Turn<Event> fails Refusal {
  front = @backlog.queue.first() else return Turn { kept: Kept {} }
  kept = @kept(front.entity, front.stage)
  upgrade = @upgrades.list.get(front.stage) else return Turn { kept }
  turn(upgrade.action, kept, front.item())
}

// The line for the front event, if it has nothing left to go through or its upgrade refuses it.
internal spec fn Reader.front_line(self) -> Line<Event>? {
  front = try @backlog.queue.first()
  upgrade = @upgrades.list.get(front.stage) else return judged(@upgrades, :event(front.item()))
  _ = @front_turn() catch refusal {
    return Line<Event>.refused(front.item(), upgrade.name, refusal.reason)
  }

  none
}

// The line for an event that's stuck.
internal spec fn Stuck.line<Event: Owned>(self, event: Event) -> Line<Event> {
  item = Item { sources: @sources, event }
  match @cause {
    :refused(upgrade, reason) => :refused(item, upgrade, reason)
    :not_current => :outdated(item)
  }
}

// The front event is the one that's described, and can't be upgraded for the reason that's given.
spec fn Reader.is_stuck(self, stuck: Stuck) -> Bool {
  @has_nothing_due()
    and @backlog.queue.first() is some(front)
    and front.entity == stuck.entity
    and identical(@front_line(), stuck.line(front.event))
}

// The front event is this entity's, and can't be upgraded.
spec fn Reader.is_stuck_on(self, entity: Str) -> Bool {
  @has_nothing_due()
    and @backlog.queue.first()?.entity == entity
    and @front_line() is some(:refused(_, _, _) | :outdated(_))
}
