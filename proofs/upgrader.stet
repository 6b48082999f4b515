// Lemmas that tie each change to a reader to its entities' stories.

part of upgrader

// The front event has had this answer from its upgrade, and nothing else has changed.
spec fn is_answered<Event: Owned + Copy>(
  before: Reader<Event>,
  after: Reader<Event>,
  answer: Turn<Event>,
) -> Bool {
  identical(before.upgrades, after.upgrades)
    and before.backlog.queue.size > 0
    and every entity: Text, stage: Int {
      front = before.backlog.queue[0]
      was = before.backlog.queued(entity, stage)
      now = after.backlog.queued(entity, stage)
      if entity == front.entity and stage == front.stage {
        was.size > 0
          and identical(now, answer.again + was[1..])
          and identical(after.kept(entity, stage), answer.kept)
      } else {
        identical(
          now,
          if entity == front.entity and stage == front.stage + 1 { answer.out + was } else { was },
        ) and identical(after.kept(entity, stage), before.kept(entity, stage))
      }
    }
}

proof fn stations_follow<Event: Owned + Copy>(
  before: Reader<Event>,
  after: Reader<Event>,
  answer: Turn<Event>,
) {
  require is_answered(before, after, answer)

  spec front = before.backlog.queue[0]
  spec stations = before.stations(front.entity)
  claim meaning.is_at_front(before.upgrades, stations, front.stage)
  claim identical(stations[front.stage].queued[0], front.item())
  claim identical(stations[front.stage].kept, before.kept(front.entity, front.stage))
  claim meaning.is_after(stations, after.stations(front.entity), front.stage, answer)
  claim every entity: Text {
    entity == front.entity or identical(before.stations(entity), after.stations(entity))
  }

  before.backlog.front_is_foremost()
}

proof fn answer_keeps_stories<Event: Owned + Copy>(
  before: Reader<Event>,
  after: Reader<Event>,
  answer: Turn<Event>,
) {
  require is_answered(before, after, answer)

  spec front = before.backlog.queue[0]

  require front.stage < before.upgrades.list.size, before.is_at_front()
  require before.front_turn() returns same and identical(same, answer)

  claim same_stories(before, after)

  stations_follow(before, after, answer)
  in_time_for_newest(before, front.entity, front.stage, :at(front.sources[0]))
  prove every later: Stream<Event> {
    identical(before.story(front.entity, later), after.story(front.entity, later))
  } by {
    meaning.turn_keeps_story(
      before.upgrades,
      before.stations(front.entity),
      after.stations(front.entity),
      later,
      front.stage,
      answer,
    )
  }
}

proof fn removal_tells<Event: Owned + Copy>(
  before: Reader<Event>,
  after: Reader<Event>,
  line: Line<Event>,
) {
  require identical(before.front_line(), line), identical(before.upgrades, after.upgrades)
  require before.is_at_front(), replaces_front(before.backlog, after.backlog, [])
  require identical(before.carried, after.carried),
    identical(before.backlog.open, after.backlog.open)

  spec front = before.backlog.queue[0]
  claim tells(before, after, front.entity, line)

  stations_follow(before, after, Turn { kept: before.kept(front.entity, front.stage) })
  in_time_for_newest(before, front.entity, front.stage, :at(front.sources[0]))
  prove every later: Stream<Event> {
    identical(before.story(front.entity, later), [line] + after.story(front.entity, later))
  } by {
    if front.stage == before.upgrades.list.size {
      meaning.last_station_leads_story(
        before.upgrades,
        before.stations(front.entity),
        after.stations(front.entity),
        later,
      )
    } else if line is :refused(_, _, reason) {
      meaning.refusal_leads_story(
        before.upgrades,
        before.stations(front.entity),
        after.stations(front.entity),
        later,
        front.stage,
        reason,
      )
    }
  }
}

// The first combination that a mark meets is its entity's newest.
proof fn in_time_for_newest<Event: Owned + Copy>(
  reader: Reader<Event>,
  entity: Str,
  stage: Int,
  mark: Mark,
) {
  require stage >= 0, not is_overdue(reader.upgrades, reader.backlog, entity, mark)
  require if reader.backlog.open.get(entity)?.last() is some(newest) { stage <= newest.stage }
  claim meaning.is_in_time(reader.upgrades, reader.stations(entity), stage, mark)

  reader.backlog.newest_is_first(entity)
}

// A combination is only due once all that could still reach it is too late.
proof fn nothing_is_in_time<Event: Owned + Copy>(reader: Reader<Event>, entity: Str) {
  require reader.is_due(entity)
  claim every pending in reader.backlog.queue {
    if pending.entity == entity {
      is_overdue(reader.upgrades, reader.backlog, entity, :at(pending.sources[0]))
    }
  }

  claim every later: Stream<Event> {
    if reader.could_get(later) {
      is_overdue(reader.upgrades, reader.backlog, entity, later.last)
        and every item in later.items {
          is_overdue(reader.upgrades, reader.backlog, entity, :at(item.place()))
        }
    }
  }
}

proof fn fallback_keeps_stories<Event: Owned + Copy>(
  before: Reader<Event>,
  after: Reader<Event>,
  owner: Str,
) {
  require before.is_due(owner), identical(before.upgrades, after.upgrades)
  require identical(before.carried, after.carried)

  spec stage = before.backlog.open.get(owner)?.last()?.stage else 0

  require stage < before.upgrades.list.size

  spec action = before.upgrades.list[stage].action
  spec answer = meaning.fallback_turn(action, before.kept(owner, stage))

  require puts_back(before.backlog, after.backlog, owner, stage, answer.again, answer.out)
  require regathers(before.backlog, after.backlog, owner, stage, none)

  claim same_stories(before, after)

  spec stations = before.stations(owner)
  prove every entity: Text {
    entity == owner or identical(before.stations(entity), after.stations(entity))
  }

  before.backlog.newest_is_first(owner)
  nothing_is_in_time(before, owner)
  before.backlog.queued_are_pending(owner)
  prove every later: Stream<Event> {
    if before.could_get(later) {
      identical(before.story(owner, later), after.story(owner, later))
    }
  } by {
    prove meaning.is_too_late(stations, later, action, stations[stage].kept)
    meaning.fallback_keeps_story(before.upgrades, stations, after.stations(owner), later, stage)
  }
}

proof fn arrival_is_taken_in<Event: Owned + Copy>(
  before: Reader<Event>,
  after: Reader<Event>,
  owner: Str,
  item: Item<Event>,
) {
  require identical(before.upgrades, after.upgrades) and every entity: Text, stage: Int {
    was = before.backlog.queued(entity, stage)
    identical(after.kept(entity, stage), before.kept(entity, stage))
      and identical(
        after.backlog.queued(entity, stage),
        if entity == owner and stage == 0 { was + [item] } else { was },
      )
  }

  claim takes_in(before, after, owner, item)

  prove every entity: Text {
    entity == owner or identical(before.stations(entity), after.stations(entity))
  }

  prove every later: Stream<Event> {
    identical(before.story(owner, later.led_by([item])), after.story(owner, later))
  } by {
    meaning.arrival_keeps_story(
      before.upgrades,
      before.stations(owner),
      after.stations(owner),
      item,
      later,
    )
  }
}

proof fn added_upgrades_come_last<Event: Owned + Copy>(
  given: Checkpoint<Event>,
  resumed: Reader<Event>,
) {
  spec count = given.upgrades.size

  require resumed.goes_on_from(given), given.carried.value.size == count
  require every pending in given.backlog.value.queue { pending.stage <= count }
  require every _, stack in given.backlog.value.open {
    every combination in stack { combination.stage < count }
  }

  claim every entity: Text, later: Stream<Event> {
    identical(
      resumed.story(entity, later),
      story_with_added(resumed.upgrades, given.stations(entity), later),
    )
  } by {
    meaning.added_stations_come_last(
      resumed.upgrades,
      given.stations(entity),
      resumed.stations(entity),
      later,
      resumed.upgrades.list.size,
    )
  }
}

// A front event that had its line still has it.
spec fn keeps_front_line<Event: Owned + Copy>(before: Reader<Event>, after: Reader<Event>) -> Bool {
  if before.has_nothing_due() and before.front_line() is some(line) {
    after.has_nothing_due()
      and identical(after.front_line(), line)
      and after.backlog.queue.first()?.entity == before.backlog.queue.first()?.entity
  }
}

// Once everything has been read, each line that's left in a story is one of that entity's
// combinations.
proof fn open_combinations_end_stories<Event: Owned + Copy>(reader: Reader<Event>) {
  require reader.is_drained()
  claim every entity: Text {
    every line in reader.story_so_far(entity) {
      reader.backlog.open.get(entity) is some(stack) and any combination in stack {
        combination.stage < reader.upgrades.list.size
          and identical(
            line,
            Line<Event>.unfinished(
              reader.upgrades.list[combination.stage].name,
              combination.gathered(),
            ),
          )
      }
    }
  } by {
    in_time_for_newest(reader, entity, 0, reader.mark())
    meaning.idle_stations_end_story(reader.upgrades, reader.stations(entity), reader.mark())
  }
}

// The front event has moved, and no combination has opened or closed.
proof fn agenda_stands<Event: Owned + Copy>(before: Reader<Event>, after: Backlog<Event>) {
  require before.backlog.queue.size > (before.agenda?.unreached else 0),
    keeps_heads(before.backlog, after)
  require keeps_unreached(before.backlog, after, before.backlog.queue.size - 1)
  claim is_agenda_of(before.agenda, before.upgrades, after)
}

internal proof fn Reader.has_same_due(self, other: Reader<Event>) {
  require @is_same_as(other)
  claim @due() == other.due()

  if @agenda is some(mine) and other.agenda is some(theirs) {
    mine.has_same_due(theirs, @upgrades, @backlog, @has_ended)
  }
}
