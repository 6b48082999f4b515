// Upgrades an old event stream as it's read.
//
// Declare the Upgrades, give them to a Reader, push it the stored events, and take current ones
// from `next`. The package does no input or output, so it works with any event store.

pub module

part carried, checkpoints, reports, resuming, states, steps, stories, proofs/upgrader

import bytes { Bytes }
import format { Format }
import json { Json }
import ./agenda { Agenda, agenda_for, is_agenda_of, is_due, is_overdue, last_mark }
import ./backlog {
  Backlog, Combination, Pending, holds_all_but, holds_the_same, is_ascending, keeps_heads,
  keeps_order, keeps_unreached, puts_back, regathers, replaces_front,
}
import ./meaning {
  Gathered, Item, Kept, Line, Mark, Station, Stream, Turn, judged, story_from, story_of,
  story_with_added, turn,
}
import ./rooms { Room }
import ./upgrades as declared
import ./versions { Versioned }

// upgrades.stet and backlog.stet describe these.
pub type Upgrades<Event: Owned> = declared.Upgrades<Event>
pub type NameTaken = declared.NameTaken
pub type Refusal = declared.Refusal
pub type Memory = declared.Memory
pub type Join<Event: Owned> = declared.Join<Event>
pub type Fallback<Event: Owned> = declared.Fallback<Event>
pub type Limit = declared.Limit
pub type Sources = backlog.Sources

// An event as the store has it. Positions rise through the whole stream, and may have gaps.
pub data Stored<Event: Owned> { position: Int, entity: Text, event: Event }

// An event in a current format.
pub data Upgraded<Event: Owned> {
  number: Int,  // Counts the upgraded events from 0. Unlike a position, no two events share one.
  entity: Text,
  sources: List<Int>,  // The positions of the stored events that it was made from, ascending.
  event: Event,
}

// One read of one stream.
pub type Reader<Event: Owned + Copy> {
  upgrades: Upgrades<Event>,
  backlog: Backlog<Event>,
  carried: Carried<Event>,
  emitted: Size,
  has_ended: Bool,
  agenda: Agenda?,
  is_outdated: Bool = false,  // The read has failed on the front event, for its old format.

  // Each is a Room, but importers' saved types have them declared like this (checkpoints.stet).
  backlog_room: Size = 0,
  carried_room: Size = 0,
}
  claim is_sound(@upgrades, @backlog, @carried, @emitted)
  claim is_agenda_of(@agenda, @upgrades, @backlog)
  claim every method {
    identical(@upgrades, old @upgrades) and keeps_order(old @backlog, @backlog)
  }
  claim every method except [push] { @backlog.position == old @backlog.position }
  claim every method except [next] { @emitted == old @emitted }
  claim every method except [end] { @has_ended == old @has_ended }

// Starts at the beginning of a stream.
pub fn Reader.new(take upgrades: Upgrades<Event>) -> Reader<Event> {
  claim identical(result.upgrades, old upgrades)
    and result.position() is none
    and not result.has_ended
  claim every entity: Text, stored: Stream<Event> {
    identical(result.story(entity, stored), story_of(result.upgrades, stored))
  } by {
    meaning.empty_stations_begin_story(
      result.upgrades,
      result.stations(entity),
      stored,
      result.upgrades.list.size,
    )
  }

  carried = List.filled(upgrades.list.size, Map<Text, Event>())
  backlog = Backlog<Event>.new()
  agenda = agenda_for(upgrades, backlog, 0)
  Reader { upgrades, backlog, carried, emitted: 0, has_ended: false, agenda }
}

// Returns the position of the last event that was pushed. The next one has to come after it.
pub fn Reader.position(self) -> Int? { @backlog.position }

// Adds the stream's next event. If it's refused, nothing changes.
pub fn Reader.push(edit self, take stored: Stored<Event>) fails OutOfOrder | StreamEnded {
  claim fails == (@has_ended or (old @position() is some(last) and (old stored).position <= last))
  claim (fails StreamEnded { .. }) == @has_ended
  claim if fails { identical(self, old self) } else { @position() == (old stored).position }
  spec item = Item { sources: [(old stored).position], event: (old stored).event }
  claim if succeeds { takes_in(old self, self, (old stored).entity, item) } by {
    arrival_is_taken_in(old self, self, (old stored).entity, item)
  }

  claim if succeeds {
    holds_all_but(@backlog, old @backlog, (old stored).entity, [(old stored).position])
  }

  Stored { position, entity, event } = take stored
  if @has_ended { fail StreamEnded { position } }
  if @position() is some(previous) and position <= previous {
    fail OutOfOrder { position, previous }
  }

  @backlog_room = @backlog.add(position, entity, event, @backlog_room)
  if edit @agenda is some(agenda) { agenda.note_arrival() }
}

// Says that the stream has ended, so nothing more can be pushed. Once the rest has been read,
// `next` has each combination that has a fallback fall back. It's harmless to say so twice.
pub fn Reader.end(edit self) {
  claim identical(self, Reader { ..old self, has_ended: true })
  claim same_stories(old self, self)

  @has_ended = true
}

// Returns the next upgraded event, or none if that takes more of the stream. An event that can't be
// upgraded stays where it is, so the next call fails in the same way.
pub fn Reader.next(edit self) -> Upgraded<Event>? fails Stuck {
  claim if succeeds and result is some(upgraded) {
    @upgrades.is_current(upgraded.event)
      and upgraded.number == old @emitted
      and @emitted == upgraded.number + 1
  } else {
    @emitted == old @emitted
  }

  // The event was next in its entity's story, and nothing else has gone from anyone's.
  claim if succeeds and result is some(upgraded) {
    tells(old self, self, upgraded.entity, :event(Item {
      sources: upgraded.sources,
      event: upgraded.event,
    }))
  } else {
    same_stories(old self, self)
  }

  claim if fails stuck { @is_stuck(stuck) }
  claim (succeeds and result is none) == (@backlog.queue.size == 0 and @emitted == old @emitted)
  claim if succeeds and result is none { @is_drained() }
  claim if @upgrades.discards_nothing() {
    if succeeds and result is some(upgraded) {
      holds_all_but(old @backlog, @backlog, upgraded.entity, upgraded.sources)
    } else {
      holds_the_same(old @backlog, @backlog)
    }
  }

  claim if succeeds and result is some(upgraded) {
    is_ascending(upgraded.sources)
      and @has_passed(upgraded.entity, upgraded.sources[0])
      and every place: Int {
        if (old self).has_passed(upgraded.entity, place) { place <= upgraded.sources[0] }
      }
  }

  if not @prepare_front() { return none }
  spec ready = self
  Pending { entity, sources, event, .. } = @backlog.remove_front()
  @emitted += 1
  proof removal_tells(ready, self, :event(Item { sources: sources.value, event }))
  Upgraded { number: @emitted - 1, entity, sources: sources.into_owned(), event }
}

// Gives up on the event that `next` failed on with `report`, and returns it as the upgrades have
// left it. Returns none, and removes nothing, unless `next` would now fail with an equal report.
pub fn Reader.skip(edit self, report: Stuck) -> Event? {
  // Nothing goes from anyone's story but the event that the report describes.
  claim if result is some(event) {
    tells(old self, self, report.entity, report.line(event))
  } else {
    same_stories(old self, self)
  }

  claim if (old self).is_stuck(report) { result is not none }

  _ = @prepare_front() catch stuck {
    if stuck != report { return none }
    spec ready = self
    event = @backlog.remove_front().event
    @is_outdated = false
    proof removal_tells(ready, self, stuck.line(event))
    return event
  }

  none
}

// Call this last. It fails unless every event has been dealt with, and a fallback that's due counts
// as unread. It changes nothing, so a read that hasn't been ended can go on if the stream grows.
pub fn Reader.finish(self) fails Incomplete<Event> {
  claim succeeds == (@backlog.queue.size == 0 and @backlog.open.size == 0)
  claim (fails :unread) == not @is_drained()
  claim if fails and @is_drained() { fails :unfinished(all) and identical(all, @unfinished()) }

  // Once the rest has been read, whatever is left of any entity's story is in the report.
  claim if @is_drained() {
    every entity: Text {
      every line in @story_so_far(entity) {
        fails :unfinished(all) and any each in all { each.is_line(entity, line) }
      }
    }
  } by {
    open_combinations_end_stories(self)
  }

  if @backlog.queue.size > 0 or @due() is not none { fail :unread }
  if @backlog.open.size > 0 { fail :unfinished(@unfinished()) }
}

// Returns the combinations that are open, oldest first.
pub fn Reader.unfinished(self) -> List<Unfinished<Event>> {
  claim every entity, stack in @backlog.open {
    every combination in stack {
      any each in result { @is_report(each, entity, combination) }
    }
  }

  claim every each in result {
    @backlog.open.get(each.entity) is some(stack)
      and any combination in stack { @is_report(each, each.entity, combination) }
  }

  claim every i in 1..result.size { result[i - 1].sources[0] <= result[i].sources[0] }

  var all = List<Unfinished<Event>>()
  for entity, stack in @backlog.open {
    for combination in stack { all.push(@report(entity, combination)) }
  }

  all.sort_by_int(each => each.sources[0])
  all
}

// Gives up on an entity's newest combination, and returns it, or none if it has none. Its parts are
// never emitted, but the events that it held up are, and they may open another.
//
// An unread event might complete the combination, so this fails with `:unread` whenever `finish`
// would, and changes nothing, unless the read is stuck on an event of this entity.
pub fn Reader.abandon(edit self, entity: Str) -> Unfinished<Event>? fails Incomplete<Event> {
  claim succeeds == ((old self).is_drained() or (old self).is_stuck_on(entity))
  claim identical(@carried, old @carried)
  claim if fails {
    fails :unread and identical(self, old self)
  } else if (old @backlog.open).get(entity)?.last() is some(newest) {
    result is some(given_up)
      and @is_report(given_up, entity, newest)
      and holds_all_but(old @backlog, @backlog, entity, given_up.sources)
      and regathers(old @backlog, @backlog, entity, newest.stage, none)
      and puts_back(old @backlog, @backlog, entity, newest.stage, newest.gathered().waiting, [])
  } else {
    result is none and identical(self, old self)
  }

  claim every other: Text, later: Stream<Event> {
    other == entity or identical(@story(other, later), (old self).story(other, later))
  } by {
    prove other == entity or identical(@stations(other), (old self).stations(other))
  }

  if @due() is not none { fail :unread }
  if @backlog.queue.first() is some(front) and (front.entity != entity or not @is_front_stuck()) {
    fail :unread
  }

  abandoned = @report(entity, try @backlog.open.get(entity)?.last())
  @close(entity, none)
  abandoned
}
