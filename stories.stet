// What a reader has yet to tell about each entity, in the terms of meaning.stet.

part of upgrader

// The rest of the entity's story, if `later` is the rest of its stored events. No other entity's
// events or carried values go into it.
internal spec fn Reader.story(self, entity: Str, later: [Item<Event>]) -> [Line<Event>] {
  opaque

  story_from(@upgrades, @stations(entity), later)
}

spec fn Reader.stations(self, entity: Str) -> [Station<Event>] {
  opaque

  claim result.size == @upgrades.list.size + 1 and every stage, station in result {
    identical(station.kept, @kept(entity, stage))
      and identical(station.queued, @backlog.queued(entity, stage))
  }

  range_list(0, @upgrades.list.size + 1)
    .map(stage => Station { kept: @kept(entity, stage), queued: @backlog.queued(entity, stage) })
}

spec fn Reader.kept(self, entity: Str, stage: Int) -> Kept<Event> {
  Kept { carried: @carried.get(stage)?.get(entity), open: @backlog.gathered(entity, stage) }
}

// Nobody's story has changed, whatever the rest of the stream holds.
internal spec fn same_stories<Event: Owned + Copy>(
  before: Reader<Event>,
  after: Reader<Event>,
) -> Bool {
  every entity: Text, later: Stream<Event> {
    identical(before.story(entity, later.items), after.story(entity, later.items))
  }
}

// The reader has taken in its owner's next stored event, and nobody's story has changed.
internal spec fn takes_in<Event: Owned + Copy>(
  before: Reader<Event>,
  after: Reader<Event>,
  owner: Str,
  item: Item<Event>,
) -> Bool {
  every entity: Text, later: Stream<Event> {
    identical(
      before.story(entity, if entity == owner { [item] + later.items } else { later.items }),
      after.story(entity, later.items),
    )
  }
}

// The line was next in its owner's story, and is all that has gone from anyone's.
internal spec fn tells<Event: Owned + Copy>(
  before: Reader<Event>,
  after: Reader<Event>,
  owner: Str,
  line: Line<Event>,
) -> Bool {
  every entity: Text, later: Stream<Event> {
    rest = after.story(entity, later.items)
    identical(before.story(entity, later.items), if entity == owner { [line] + rest } else { rest })
  }
}

// The report gives this line of the entity's story in full.
internal spec fn Unfinished.is_line(self, entity: Str, line: Line<Event>) -> Bool {
  @entity == entity and identical(line, Line<Event>.unfinished(@upgrade, @gathered()))
}

spec fn Unfinished.gathered(self) -> Gathered<Event> {
  Gathered {
    parts: @parts,
    sources: @sources,
    waiting: @waiting.map(each => Item { sources: each.sources, event: each.event }),
  }
}

// What the front event's next upgrade does with it.
spec fn Reader.front_turn(self) -> Turn<Event> fails Refusal {
  front = @backlog.queue.first() else return Turn { kept: Kept {} }
  kept = @kept(front.entity, front.stage)
  upgrade = @upgrades.list.get(front.stage) else return Turn { kept }
  turn(upgrade.action, kept, front.item())
}

// The line for the front event, if it has nothing left to go through or its upgrade refuses it.
internal spec fn Reader.front_line(self) -> Line<Event>? {
  front = try @backlog.queue.first()
  upgrade = @upgrades.list.get(front.stage) else return judged(@upgrades, :event(front.item()))
  _ = @front_turn() catch refusal {
    return Line<Event>.refused(front.item(), upgrade.name, refusal.reason)
  }

  none
}

// The line for an event that's stuck.
internal spec fn Stuck.line<Event: Owned>(self, event: Event) -> Line<Event> {
  item = Item { sources: @sources, event }
  match @cause {
    :refused(upgrade, reason) => :refused(item, upgrade, reason)
    :not_current => :outdated(item)
  }
}

// The front event is the one that's described, and can't be upgraded for the reason that's given.
spec fn Reader.is_stuck(self, stuck: Stuck) -> Bool {
  @backlog.queue.first() is some(front)
    and front.entity == stuck.entity
    and identical(@front_line(), stuck.line(front.event))
}

// The front event is this entity's, and can't be upgraded.
spec fn Reader.is_stuck_on(self, entity: Str) -> Bool {
  @backlog.queue.first()?.entity == entity
    and @front_line() is some(:refused(_, _, _) | :outdated(_))
}
