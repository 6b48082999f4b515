// Lemmas that tie each change to a reader to its entities' stories.

part of upgrader

// The front event has had this answer from its upgrade, and nothing else has changed.
spec fn is_answered<Event: Owned + Copy>(
  before: Reader<Event>,
  after: Reader<Event>,
  answer: Turn<Event>,
) -> Bool {
  identical(before.upgrades, after.upgrades)
    and before.backlog.queue.size > 0
    and every entity: Text, stage: Int {
      front = before.backlog.queue[0]
      was = before.backlog.queued(entity, stage)
      now = after.backlog.queued(entity, stage)
      if entity == front.entity and stage == front.stage {
        was.size > 0
          and identical(now, answer.again + was[1..])
          and identical(after.kept(entity, stage), answer.kept)
      } else {
        identical(
          now,
          if entity == front.entity and stage == front.stage + 1 { answer.out + was } else { was },
        ) and identical(after.kept(entity, stage), before.kept(entity, stage))
      }
    }
}

proof fn stations_follow<Event: Owned + Copy>(
  before: Reader<Event>,
  after: Reader<Event>,
  answer: Turn<Event>,
) {
  require is_answered(before, after, answer)

  spec front = before.backlog.queue[0]
  spec stations = before.stations(front.entity)
  claim meaning.is_at_front(before.upgrades, stations, front.stage)
  claim identical(stations[front.stage].queued[0], front.item())
  claim identical(stations[front.stage].kept, before.kept(front.entity, front.stage))
  claim meaning.is_after(stations, after.stations(front.entity), front.stage, answer)
  claim every entity: Text {
    entity == front.entity or identical(before.stations(entity), after.stations(entity))
  }

  before.backlog.front_is_foremost()
}

proof fn answer_keeps_stories<Event: Owned + Copy>(
  before: Reader<Event>,
  after: Reader<Event>,
  answer: Turn<Event>,
) {
  require is_answered(before, after, answer)

  spec front = before.backlog.queue[0]

  require front.stage < before.upgrades.list.size
  require before.front_turn() returns same and identical(same, answer)

  claim same_stories(before, after)

  stations_follow(before, after, answer)
  prove every later: Stream<Event> {
    identical(before.story(front.entity, later.items), after.story(front.entity, later.items))
  } by {
    meaning.turn_keeps_story(
      before.upgrades,
      before.stations(front.entity),
      after.stations(front.entity),
      later.items,
      front.stage,
      answer,
    )
  }
}

proof fn removal_tells<Event: Owned + Copy>(
  before: Reader<Event>,
  after: Reader<Event>,
  line: Line<Event>,
) {
  require identical(before.front_line(), line), identical(before.upgrades, after.upgrades)
  require replaces_front(before.backlog, after.backlog, [])
  require identical(before.carried, after.carried),
    identical(before.backlog.open, after.backlog.open)

  spec front = before.backlog.queue[0]
  claim tells(before, after, front.entity, line)

  stations_follow(before, after, Turn { kept: before.kept(front.entity, front.stage) })
  prove every later: Stream<Event> {
    identical(
      before.story(front.entity, later.items),
      [line] + after.story(front.entity, later.items),
    )
  } by {
    if front.stage == before.upgrades.list.size {
      meaning.last_station_leads_story(
        before.upgrades,
        before.stations(front.entity),
        after.stations(front.entity),
        later.items,
      )
    } else if line is :refused(_, _, reason) {
      meaning.refusal_leads_story(
        before.upgrades,
        before.stations(front.entity),
        after.stations(front.entity),
        later.items,
        front.stage,
        reason,
      )
    }
  }
}

proof fn arrival_is_taken_in<Event: Owned + Copy>(
  before: Reader<Event>,
  after: Reader<Event>,
  owner: Str,
  item: Item<Event>,
) {
  require identical(before.upgrades, after.upgrades) and every entity: Text, stage: Int {
    was = before.backlog.queued(entity, stage)
    identical(after.kept(entity, stage), before.kept(entity, stage))
      and identical(
        after.backlog.queued(entity, stage),
        if entity == owner and stage == 0 { was + [item] } else { was },
      )
  }

  claim takes_in(before, after, owner, item)

  prove every entity: Text {
    entity == owner or identical(before.stations(entity), after.stations(entity))
  }

  prove every later: Stream<Event> {
    identical(before.story(owner, [item] + later.items), after.story(owner, later.items))
  } by {
    meaning.arrival_keeps_story(
      before.upgrades,
      before.stations(owner),
      after.stations(owner),
      item,
      later.items,
    )
  }
}

// A front event that had its line still has it.
spec fn keeps_front_line<Event: Owned + Copy>(before: Reader<Event>, after: Reader<Event>) -> Bool {
  if before.front_line() is some(line) {
    identical(after.front_line(), line)
      and after.backlog.queue.first()?.entity == before.backlog.queue.first()?.entity
  }
}

// Once the queue is empty, each line that's left in a story is one of that entity's combinations.
proof fn open_combinations_end_stories<Event: Owned + Copy>(reader: Reader<Event>) {
  require reader.backlog.queue.size == 0
  claim every entity: Text {
    every line in reader.story(entity, []) {
      reader.backlog.open.get(entity) is some(stack) and any combination in stack {
        combination.stage < reader.upgrades.list.size
          and identical(
            line,
            Line<Event>.unfinished(
              reader.upgrades.list[combination.stage].name,
              combination.gathered(),
            ),
          )
      }
    }
  } by {
    meaning.idle_stations_end_story(
      reader.upgrades,
      reader.stations(entity),
      reader.upgrades.list.size,
    )
  }
}
