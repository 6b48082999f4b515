// Upgrades an old event stream as it's read.
//
// Declare the Upgrades, give them to a Reader, push it the stored events, and take current ones
// from `next`. The package does no input or output, so it works with any event store.

pub module

part stories, proofs/upgrader

import bytes { Bytes }
import format { Format }
import json { Json }
import ./agenda { Agenda, agenda_for, is_agenda_of, is_due, is_overdue, last_mark }
import ./backlog {
  Backlog, Combination, Pending, holds_all_but, holds_the_same, is_ascending, keeps_heads,
  keeps_order, keeps_unreached, puts_back, regathers, replaces_front,
}
import ./meaning {
  Gathered, Item, Kept, Line, Mark, Station, Stream, Turn, judged, story_from, story_of,
  story_with_added, turn,
}
import ./upgrades as declared
import ./versions { Versioned }

// upgrades.stet and backlog.stet describe these.
pub type Upgrades<Event: Owned> = declared.Upgrades<Event>
pub type NameTaken = declared.NameTaken
pub type Refusal = declared.Refusal
pub type Memory = declared.Memory
pub type Join<Event: Owned> = declared.Join<Event>
pub type Fallback<Event: Owned> = declared.Fallback<Event>
pub type Limit = declared.Limit
pub type Sources = backlog.Sources

// An event as the store has it. Positions rise through the whole stream, and may have gaps.
pub data Stored<Event: Owned> { position: Int, entity: Text, event: Event }

// An event in a current format.
pub data Upgraded<Event: Owned> {
  number: Int,  // Counts the upgraded events from 0. Unlike a position, no two events share one.
  entity: Text,
  sources: List<Int>,  // The positions of the stored events that it was made from, ascending.
  event: Event,
}

// A stored event's position wasn't past that of the one before it.
pub data OutOfOrder { position: Int, previous: Int }

OutOfOrder is Shown {
  fn text(self) -> Text {
    "position {@position} doesn't come after position {@previous}"
  }
}

// An event was pushed after the end of the stream.
pub data StreamEnded { position: Int }

StreamEnded is Shown {
  fn text(self) -> Text {
    "position {@position} can't be pushed, since the stream has ended"
  }
}

// An event couldn't be upgraded.
pub data Stuck { entity: Text, sources: List<Int>, cause: Cause }
pub type Cause = refused(upgrade: Text, reason: Text) | not_current

Stuck is Shown {
  fn text(self) -> Text {
    subject = "the event of {@entity} from {@sources}"
    match @cause {
      :refused(upgrade, reason) => "the upgrade \"{upgrade}\" refused {subject}: {reason}"
      :not_current => "{subject} is still in an old format after the last upgrade"
    }
  }
}

// A combination that still lacks a part.
pub data Unfinished<Event: Owned> {
  upgrade: Text,
  entity: Text,
  sources: List<Int>,  // The positions of the stored events that its parts were made from.
  parts: List<Event>,
  waiting: List<Waiting<Event>>,  // The entity's other events that it's holding up.
}

// An event that's held up by a combination, as the upgrades before that one have left it. The
// pieces of a split share one list of sources, which is `sources.value`.
pub data Waiting<Event: Owned> { sources: Frozen<Sources>, event: Event }

// A read can't end here: either `next` hasn't yet returned none, or combinations are still open.
pub type Incomplete<Event: Owned> = unread | unfinished(List<Unfinished<Event>>)

Incomplete<Event> is Shown {
  fn text(self) -> Text {
    :unfinished(all) = self else return "some events were pushed and never read"
    each = all.map(one => "\"{one.upgrade}\" of {one.entity} from {one.sources}")
    "the stream ended in the middle of {each.join(", ")}"
  }
}

// For each upgrade in the list, the event that it's carrying forward for each entity.
type Carried<Event: Owned> = List<Map<Text, Event>>

// All that a Reader needs in order to carry on, including the events that it has taken in and not
// yet emitted. It can be saved as JSON or as bytes if an Event can, and its events are then saved
// with their versions.
pub type Checkpoint<Event: Owned> {
  upgrades: List<Text>,
  backlog: Versioned<Backlog<Event>>,
  carried: Versioned<Carried<Event>>,
  emitted: Size,
  has_ended: Bool = false,
  unreached: Size? = none,           // See Agenda.
  is_stuck_on_format: Bool = false,  // See Reader.
}

pub Checkpoint<Event: Json + Copy> is Json {
  carries = Event.unlined
  omits_defaults = true
  is_stuck_on_format as "is_outdated"
}

pub Checkpoint<Event: Bytes<For> + Copy> is Bytes {
  carries = Event.unlined
  is_saved = true
  is_stuck_on_format as "is_outdated"

  // Version 1 has no `upgrade`, so it isn't read. It may have been saved by itself, and then its
  // events would all be taken for version 1 too. But a store has always saved their versions.
  version = if bytes.Format<For>.medium.is_for_stores { 1 } else { 2 }
}

// Reads the bytes of a checkpoint from before those had versions, as they were read then.
pub type EarlierCheckpoint<Event: Owned> {
  upgrades: List<Text>,
  backlog: Backlog<Event>,
  carried: Carried<Event>,
  emitted: Size,
  has_ended: Bool = false,
  unreached: Size? = none,
}

pub EarlierCheckpoint<Event: Bytes<For> + Copy> is Bytes { carries = Event.unlined }

// Returns the checkpoint to resume from.
pub fn EarlierCheckpoint.into_checkpoint(take self) -> Checkpoint<Event> {
  EarlierCheckpoint { upgrades, backlog, carried, emitted, has_ended, unreached } = take self
  Checkpoint {
    upgrades,
    backlog: Versioned(backlog),
    carried: Versioned(carried),
    emitted,
    has_ended,
    unreached,
  }
}

// A checkpoint can't be resumed.
pub type BadCheckpoint =
  | other_upgrades(saved: List<Text>, declared: List<Text>)
  | damaged
  | missed_events(upgrade: Text)  // This added carry or combine needs events that have come out.

BadCheckpoint is Shown {
  fn text(self) -> Text {
    match self {
      :other_upgrades(saved, given) => "the checkpoint is for the upgrades {saved}, not {given}"
      :damaged => "the checkpoint is damaged"
      :missed_events(upgrade) =>
        "the added upgrade \"{upgrade}\" has missed some events, so read from the start"
    }
  }
}

// One read of one stream.
pub type Reader<Event: Owned + Copy> {
  upgrades: Upgrades<Event>,
  backlog: Backlog<Event>,
  carried: Carried<Event>,
  emitted: Size,
  has_ended: Bool,
  agenda: Agenda?,
  is_stuck_on_format: Bool = false,  // The read has failed on the front event, for its old format.
  backlog_room: Size = 0,  // The most entries that the backlog has had since it last shrank.
  carried_room: Size = 0,  // The same for the carried values.
}
  claim is_sound(@upgrades, @backlog, @carried, @emitted)
  claim is_agenda_of(@agenda, @upgrades, @backlog)
  claim every method {
    identical(@upgrades, old @upgrades) and keeps_order(old @backlog, @backlog)
  }
  claim every method except [push] { @backlog.position == old @backlog.position }
  claim every method except [next] { @emitted == old @emitted }
  claim every method except [end] { @has_ended == old @has_ended }

// Starts at the beginning of a stream.
pub fn Reader.new(take upgrades: Upgrades<Event>) -> Reader<Event> {
  claim identical(result.upgrades, old upgrades)
    and result.position() is none
    and not result.has_ended
  claim every entity: Text, stored: Stream<Event> {
    identical(result.story(entity, stored), story_of(result.upgrades, stored))
  } by {
    meaning.empty_stations_begin_story(
      result.upgrades,
      result.stations(entity),
      stored,
      result.upgrades.list.size,
    )
  }

  carried = List.filled(upgrades.list.size, Map<Text, Event>())
  backlog = Backlog<Event>.new()
  agenda = agenda_for(upgrades, backlog, 0)
  Reader { upgrades, backlog, carried, emitted: 0, has_ended: false, agenda }
}

// Carries on from a checkpoint. Push it the stored events that come after its `position()`. A
// checkpoint is damaged if it's out of order, or has events that would then be pushed again.
//
// The list has to begin with the checkpoint's upgrades, and may have more after them. Each event
// that's held goes on from where it was, and then meets those. Once an event has come out, none of
// them can be a carry or a combine.
pub fn Reader.resume(
  take upgrades: Upgrades<Event>,
  take checkpoint: Checkpoint<Event>,
) -> Reader<Event> fails BadCheckpoint {
  spec given = old checkpoint
  spec own = (old upgrades).leading(given.upgrades.size)
  spec is_intact = given.upgrades.is_prefix_of((old upgrades).labels())
    and is_sound(own, given.backlog.value, given.carried.value, given.emitted)
    and given.backlog.value.could_be_unreached(given.unreached else 0)
  spec has_missed = given.emitted > 0 and any stage, upgrade in (old upgrades).list {
    stage >= given.upgrades.size and upgrade.action is :carry(_, _) | :combine(_, _, _)
  }

  claim succeeds == (is_intact and not has_missed)
  claim (fails :missed_events(_)) == (is_intact and has_missed)

  // `is_sound` shares `could_carry` with the code, so this says what that has to rule out.
  claim if succeeds {
    every stage, upgrade in own.list {
      upgrade.action is :carry(_, _) or given.carried.value[stage].size == 0
    }
  }

  spec is_retried = given.is_stuck_on_format and (old upgrades).list.size > given.upgrades.size
  claim if succeeds {
    result.runs(old upgrades)
      and result.position() == given.backlog.value.position
      and result.emitted == given.emitted
      and result.has_ended == given.has_ended
      and (is_retried or result.goes_on_from(given))
  }

  // What's held meets the rest of its own upgrades, and then each added one, once and in order.
  claim if succeeds {
    every entity: Text, later: Stream<Event> {
      if not is_retried or result.could_get(later) {
        identical(
          result.story(entity, later),
          story_with_added(old upgrades, given.stations(entity), later),
        )
      }
    }
  }

  Checkpoint { upgrades: saved, emitted, has_ended, unreached, is_stuck_on_format, .. } = checkpoint
  backlog = (take checkpoint.backlog).value
  var carried = (take checkpoint.carried).value
  labels = upgrades.labels()
  if not labels.starts_with(saved) { fail :other_upgrades(saved, labels) }

  // It has to fit its own upgrades, or an event could start beyond an added one and miss it.
  if not backlog.fits(upgrades.combines()[..saved.size]) { fail :damaged }
  if not backlog.is_orderly() or carried.size != saved.size { fail :damaged }
  carried.grow_to(labels.size, Map<Text, Event>())
  if not upgrades.could_carry(carried) { fail :damaged }
  if unreached is some(count) and count > backlog.most_unreached() { fail :damaged }

  // Without a position, the user would push the whole stream again.
  has_begun = emitted > 0 or carried.any(values => values.size > 0)
  if has_begun and backlog.position is none { fail :damaged }

  if emitted > 0
      and upgrades.list[saved.size..].first_where(each => each.needs_earlier_events())
        is some(added) {
    fail :missed_events(added.name)
  }

  agenda = agenda_for(upgrades, backlog, unreached)
  var reader = Reader { upgrades, backlog, carried, emitted, has_ended, agenda, is_stuck_on_format }

  // A checkpoint that was never saved has the room of the reader that it came from.
  reader.backlog_room = most_room(reader.backlog.entries())
  reader.carried_room = most_room(reader.carried.sum(values => values.size))
  proof added_upgrades_come_last(given, reader)

  // With the longer list, the call that failed would have gone on, and `abandon` can tell.
  if is_stuck_on_format and labels.size > saved.size {
    reader.is_stuck_on_format = false
    _ = reader.prepare_front() catch _ { false }
  }

  reader
}

// Returns a checkpoint for the point just after the last event that was emitted. It can be taken at
// any time, and copies everything that the reader holds now.
pub fn Reader.checkpoint(self) -> Checkpoint<Event> {
  Checkpoint {
    upgrades: @upgrades.labels(),
    backlog: Versioned(@backlog),
    carried: Versioned(@carried),
    emitted: @emitted,
    has_ended: @has_ended,
    unreached: @agenda?.unreached,
    is_stuck_on_format: @is_stuck_on_format,
  }
}

// Returns the position of the last event that was pushed. The next one has to come after it.
pub fn Reader.position(self) -> Int? { @backlog.position }

// Adds the stream's next event. If it's refused, nothing changes.
pub fn Reader.push(edit self, take stored: Stored<Event>) fails OutOfOrder | StreamEnded {
  claim fails == (@has_ended or (old @position() is some(last) and (old stored).position <= last))
  claim (fails StreamEnded { .. }) == @has_ended
  claim if fails { identical(self, old self) } else { @position() == (old stored).position }
  spec item = Item { sources: [(old stored).position], event: (old stored).event }
  claim if succeeds { takes_in(old self, self, (old stored).entity, item) } by {
    arrival_is_taken_in(old self, self, (old stored).entity, item)
  }

  claim if succeeds {
    holds_all_but(@backlog, old @backlog, (old stored).entity, [(old stored).position])
  }

  Stored { position, entity, event } = take stored
  if @has_ended { fail StreamEnded { position } }
  if @position() is some(previous) and position <= previous {
    fail OutOfOrder { position, previous }
  }

  @backlog.add(position, entity, event)
  if edit @agenda is some(agenda) { agenda.note_arrival() }
}

// Says that the stream has ended, so nothing more can be pushed. Once the rest has been read,
// `next` has each combination that has a fallback fall back. It's harmless to say so twice.
pub fn Reader.end(edit self) {
  claim identical(self, Reader { ..old self, has_ended: true })
  claim same_stories(old self, self)

  @has_ended = true
}

// Returns the next upgraded event, or none if that takes more of the stream. An event that can't be
// upgraded stays where it is, so the next call fails in the same way.
pub fn Reader.next(edit self) -> Upgraded<Event>? fails Stuck {
  claim if succeeds and result is some(upgraded) {
    @upgrades.is_current(upgraded.event)
      and upgraded.number == old @emitted
      and @emitted == upgraded.number + 1
  } else {
    @emitted == old @emitted
  }

  // The event was next in its entity's story, and nothing else has gone from anyone's.
  claim if succeeds and result is some(upgraded) {
    tells(old self, self, upgraded.entity, :event(Item {
      sources: upgraded.sources,
      event: upgraded.event,
    }))
  } else {
    same_stories(old self, self)
  }

  claim if fails stuck { @is_stuck(stuck) }
  claim (succeeds and result is none) == (@backlog.queue.size == 0 and @emitted == old @emitted)
  claim if succeeds and result is none { @is_drained() }
  claim if @upgrades.discards_nothing() {
    if succeeds and result is some(upgraded) {
      holds_all_but(old @backlog, @backlog, upgraded.entity, upgraded.sources)
    } else {
      holds_the_same(old @backlog, @backlog)
    }
  }

  claim if succeeds and result is some(upgraded) {
    is_ascending(upgraded.sources)
      and @has_passed(upgraded.entity, upgraded.sources[0])
      and every place: Int {
        if (old self).has_passed(upgraded.entity, place) { place <= upgraded.sources[0] }
      }
  }

  if not @prepare_front() { return none }
  spec ready = self
  Pending { entity, sources, event, .. } = @backlog.remove_front()
  @emitted += 1
  proof removal_tells(ready, self, :event(Item { sources: sources.value, event }))
  Upgraded { number: @emitted - 1, entity, sources: sources.into_owned(), event }
}

// Gives up on the event that `next` failed on with `report`, and returns it as the upgrades have
// left it. Returns none, and removes nothing, unless `next` would now fail with an equal report.
pub fn Reader.skip(edit self, report: Stuck) -> Event? {
  // Nothing goes from anyone's story but the event that the report describes.
  claim if result is some(event) {
    tells(old self, self, report.entity, report.line(event))
  } else {
    same_stories(old self, self)
  }

  claim if (old self).is_stuck(report) { result is not none }

  _ = @prepare_front() catch stuck {
    if stuck != report { return none }
    spec ready = self
    event = @backlog.remove_front().event
    @is_stuck_on_format = false
    proof removal_tells(ready, self, stuck.line(event))
    return event
  }

  none
}

// Call this last. It fails unless every event has been dealt with, and a fallback that's due counts
// as unread. It changes nothing, so a read that hasn't been ended can go on if the stream grows.
pub fn Reader.finish(self) fails Incomplete<Event> {
  claim succeeds == (@backlog.queue.size == 0 and @backlog.open.size == 0)
  claim (fails :unread) == not @is_drained()
  claim if fails and @is_drained() { fails :unfinished(all) and identical(all, @unfinished()) }

  // Once the rest has been read, whatever is left of any entity's story is in the report.
  claim if @is_drained() {
    every entity: Text {
      every line in @story_so_far(entity) {
        fails :unfinished(all) and any each in all { each.is_line(entity, line) }
      }
    }
  } by {
    open_combinations_end_stories(self)
  }

  if @backlog.queue.size > 0 or @due() is not none { fail :unread }
  if @backlog.open.size > 0 { fail :unfinished(@unfinished()) }
}

// Returns the combinations that are open, oldest first.
pub fn Reader.unfinished(self) -> List<Unfinished<Event>> {
  claim every entity, stack in @backlog.open {
    every combination in stack {
      any each in result { @is_report(each, entity, combination) }
    }
  }

  claim every each in result {
    @backlog.open.get(each.entity) is some(stack)
      and any combination in stack { @is_report(each, each.entity, combination) }
  }

  claim every i in 1..result.size { result[i - 1].sources[0] <= result[i].sources[0] }

  var all = List<Unfinished<Event>>()
  for entity, stack in @backlog.open {
    for combination in stack { all.push(@report(entity, combination)) }
  }

  all.sort_by_int(each => each.sources[0])
  all
}

// Gives up on an entity's newest combination, and returns it, or none if it has none. Its parts are
// never emitted, but the events that it held up are, and they may open another.
//
// An unread event might complete the combination, so this fails with `:unread` whenever `finish`
// would, and changes nothing, unless the read is stuck on an event of this entity.
pub fn Reader.abandon(edit self, entity: Str) -> Unfinished<Event>? fails Incomplete<Event> {
  claim succeeds == ((old self).is_drained() or (old self).is_stuck_on(entity))
  claim identical(@carried, old @carried)
  claim if fails {
    fails :unread and identical(self, old self)
  } else if (old @backlog.open).get(entity)?.last() is some(newest) {
    result is some(given_up)
      and @is_report(given_up, entity, newest)
      and holds_all_but(old @backlog, @backlog, entity, given_up.sources)
      and regathers(old @backlog, @backlog, entity, newest.stage, none)
      and puts_back(old @backlog, @backlog, entity, newest.stage, newest.gathered().waiting, [])
  } else {
    result is none and identical(self, old self)
  }

  claim every other: Text, later: Stream<Event> {
    other == entity or identical(@story(other, later), (old self).story(other, later))
  } by {
    prove other == entity or identical(@stations(other), (old self).stations(other))
  }

  if @due() is not none { fail :unread }
  if @backlog.queue.first() is some(front) and (front.entity != entity or not @is_front_stuck()) {
    fail :unread
  }

  abandoned = @report(entity, try @backlog.open.get(entity)?.last())
  @close(entity, none)
  @trim_backlog()
  abandoned
}

fn Reader.report(self, entity: Str, combination: Combination<Event>) -> Unfinished<Event> {
  Unfinished {
    upgrade: @upgrades.list[combination.stage].name,
    entity,
    sources: combination.sources.list(),
    parts: combination.parts,
    waiting: combination.waiting.map(each => Waiting { sources: each.sources, event: each.event }),
  }
}

// Runs upgrades until the front event is ready to be emitted. Returns false if the queue runs out.
fn Reader.prepare_front(edit self) -> Bool fails Stuck {
  claim same_stories(old self, self)
  claim if fails stuck { @is_stuck(stuck) and @is_at_front() }
  claim if succeeds {
    if result { @front_line() is some(:event(_)) and @is_at_front() } else { @is_drained() }
  }

  claim keeps_front_line(old self, self)
  claim if @upgrades.discards_nothing() { holds_the_same(old @backlog, @backlog) }

  loop {
    // Running an upgrade only works out what was already in the stories.
    invariant same_stories(old self, self)

    if @agenda is not none { @reach_front() }
    if @backlog.queue.size == 0 {
      @trim_backlog()
      return false
    }

    @backlog_room = max(@backlog_room, @backlog.entries())
    stage = @backlog.queue[0].stage
    if stage == @upgrades.list.size {
      @trim_backlog()
      @is_stuck_on_format = not @upgrades.is_current(@backlog.queue[0].event)
      if @is_stuck_on_format { fail @stuck(:not_current) }
      return true
    }

    @upgrade_front() catch refusal {
      @trim_backlog()
      fail @stuck(:refused(@upgrades.list[stage].name, refusal.reason))
    }
  }
}

// A queue and a map keep their room as they empty, and so does each checkpoint's copy of them.
// Waiting until they're mostly empty saves a steady read from moving them all the time.
fn is_mostly_empty(size: Size, room: Size) -> Bool { room > 32 and size <= room / 8 }

fn most_room(size: Size) -> Size { 8 * size }

fn Reader.trim_backlog(edit self) {
  claim @backlog.is_same_as(old @backlog) and holds_the_same(old @backlog, @backlog)
  claim identical(self, Reader { ..old self, backlog: @backlog, backlog_room: @backlog_room })
  claim identical(@front_line(), (old self).front_line())
  claim @has_nothing_due() == (old self).has_nothing_due()
  claim @is_at_front() == (old self).is_at_front()
  claim every entity: Text, later: Stream<Event> {
    identical(@story(entity, later), (old self).story(entity, later))
  } by {
    prove identical(@stations(entity), (old self).stations(entity))
  }

  if not is_mostly_empty(@backlog.entries(), @backlog_room) { return }
  @backlog.shrink_to_fit()
  @backlog_room = @backlog.entries()
}

// Call this each time that a value is forgotten.
fn Reader.trim_carried(edit self) {
  claim identical(self, Reader { ..old self, carried: @carried, carried_room: @carried_room })
  claim carries_the_same(old @carried, @carried)

  entries = @carried.sum(values => values.size)
  @carried_room = max(@carried_room, entries)
  if not is_mostly_empty(entries, @carried_room) { return }

  for edit values in @carried { values.shrink_to_fit() }
  @carried_room = entries
}

// Has each combination that's due fall back, until the front event, if there is one, can be worked
// on.
fn Reader.reach_front(edit self) {
  claim same_stories(old self, self) and holds_the_same(old @backlog, @backlog)
  claim @is_drained() or @is_at_front()
  claim keeps_front_line(old self, self)

  while @due() is some(entity) {
    // A fallback that's due was already in its entity's story.
    invariant same_stories(old self, self) and holds_the_same(old @backlog, @backlog)

    @fall_back(entity)
  }

  if @backlog.queue.size > 0 and edit @agenda is some(agenda) { agenda.note_reaching(@backlog) }
}

// Returns the entity whose newest combination has to fall back before the read goes on, if any.
internal fn Reader.due(self) -> Text? {
  claim if result is some(entity) { @is_due(entity) } else { @has_nothing_due() }

  @agenda?.due(@upgrades, @backlog, @has_ended)
}

// Closes an entity's newest combination with the event that its fallback makes.
fn Reader.fall_back(edit self, entity: Str) {
  claim holds_the_same(old @backlog, @backlog)
  claim if (old self).is_due(entity) { same_stories(old self, self) } by {
    fallback_keeps_stories(old self, self, entity)
  }

  newest = @backlog.open[entity].last() else panic("only an open combination is due")
  fallback = @upgrades.fallback_at(newest.stage) else panic("only one with a fallback is due")
  event = fallback.make(newest.parts)
  @close(entity, event)
}

// Closes an entity's newest combination, as `Backlog.close` does, and keeps the agenda up to date.
fn Reader.close(edit self, take entity: Text, take combined: Event?) {
  if edit @agenda is some(agenda) { agenda.note_closing(@upgrades, @backlog, entity) }
  @backlog.close(entity, combined)
}

// Puts the front event through one upgrade. The user's functions are called before anything is
// changed, so a refusal leaves the reader as it was.
fn Reader.upgrade_front(edit self) fails Refusal {
  require @backlog.queue.size > (@agenda?.unreached else 0)

  spec first = (old @backlog).queue[0]
  spec answer = (old self).front_turn() catch _ { Turn<Event> { kept: Kept<Event> {} } }
  claim if succeeds and (old self).is_at_front() { same_stories(old self, self) } by {
    answer_keeps_stories(old self, self, answer)
  }

  claim if fails refusal {
    identical(self, old self)
      and identical(
        @front_line(),
        Line<Event>.refused(first.item(), @upgrades.list[first.stage].name, refusal.reason),
      )
  } else {
    (old self).front_line() is none
  }

  claim holds_the_same(old @backlog, @backlog)
    or (@upgrades.list[first.stage].action.discards(first.event)
      and holds_all_but(old @backlog, @backlog, first.entity, first.sources))

  front = @backlog.queue[0]
  match @upgrades.list[front.stage].action {
    :rewrite(rewrite) => @backlog.advance(rewrite(front.event))
    :split(split) => match split(front.event) {
      some(pieces) => @backlog.split(pieces)
      none => @backlog.advance(none)
    }
    :drop(is_obsolete) => {
      if is_obsolete(front.event) { _ = @backlog.remove_front() } else { @backlog.advance(none) }
    }
    :carry(memory, fill) => {
      edit carried = @carried[front.stage]
      filled = fill(carried.get(front.entity), front.event)
      outcome = filled else front.event
      choice = memory(outcome)
      match choice {
        :keep => {}
        :remember => carried[front.entity] = outcome
        :forget => _ = carried.swap_remove(front.entity)
      }

      @backlog.advance(filled)
      if choice is :forget { @trim_carried() }
    }
    :combine(starts, join, _) => {
      combination = @backlog.reached() else {
        if starts(front.event) {
          if edit @agenda is some(agenda) { agenda.note_opening(@upgrades, @backlog) }
          @backlog.begin()

          // These steps keep the proof quick.
          prove is_sound(@upgrades, @backlog, @carried, @emitted)
          prove is_agenda_of(@agenda, @upgrades, @backlog)
        } else {
          @backlog.advance(none)
        }

        return
      }

      proof @backlog.front_is_foremost()
      match join(combination.parts, front.event) {
        :unrelated => {
          @backlog.hold()

          // This step keeps the proof quick.
          prove is_sound(@upgrades, @backlog, @carried, @emitted)
          proof agenda_stands(old self, @backlog)
          prove is_answered(old self, self, answer)
        }
        :part => {
          @backlog.add_part()
          proof agenda_stands(old self, @backlog)
          prove is_answered(old self, self, answer)
        }
        :complete(event) => {
          entity = copy front.entity
          @backlog.add_part()
          proof agenda_stands(old self, @backlog)

          // This step keeps the proof quick.
          prove is_sound(@upgrades, @backlog, @carried, @emitted)
          prove @backlog.open.get(entity)?.last() is some(last)
            and last.stage == first.stage
            and identical(@backlog.gathered(entity, first.stage), last.gathered())
          @close(entity, event)
          prove is_answered(old self, self, answer)
        }
        :ended(event) => {
          @close(front.entity, event)
          prove is_answered(old self, self, answer)
        }
      }
    }
  }
}

// Whether the front event can go no further. A checkpoint doesn't record a refusal, so this
// asks the user's function again, and changes nothing. Only call it when no fallback is due,
// or `join` could be offered an event that's too late.
fn Reader.is_front_stuck(self) -> Bool {
  require @backlog.queue.size > 0
  claim if @has_nothing_due() { result == @is_stuck_on(@backlog.queue[0].entity) }

  front = @backlog.queue[0]
  upgrade = @upgrades.list.get(front.stage) else return not @upgrades.is_current(front.event)
  {
    match upgrade.action {
      :rewrite(rewrite) => _ = rewrite(front.event)
      :split(split) => _ = split(front.event)
      :drop(is_obsolete) => _ = is_obsolete(front.event)
      :carry(_, fill) => _ = fill(@carried[front.stage].get(front.entity), front.event)
      :combine(_, join, _) => if @backlog.reached() is some(open) {
        _ = join(open.parts, front.event)
      }
    }
  } catch _ {
    return true
  }

  false
}

fn Reader.stuck(self, take cause: Cause) -> Stuck {
  require @backlog.queue.size > 0

  front = @backlog.queue[0]
  Stuck { entity: front.entity, sources: front.sources.value, cause }
}

spec fn Reader.is_report(
  self,
  report: Unfinished<Event>,
  entity: Str,
  combination: Combination<Event>,
) -> Bool {
  report.upgrade == @upgrades.list.get(combination.stage)?.name
    and report.entity == entity
    and identical(report.gathered(), combination.gathered())
}

internal spec fn Reader.runs(self, upgrades: Upgrades<Event>) -> Bool {
  identical(@upgrades, upgrades)
}

internal spec fn Reader.is_drained(self) -> Bool { @backlog.queue.size == 0 and @has_nothing_due() }

// The two can only differ in when they'll shrink, and in how their agendas are laid out in memory.
internal spec fn Reader.is_same_as(self, other: Reader<Event>) -> Bool {
  identical(@upgrades, other.upgrades)
    and identical(@backlog, other.backlog)
    and identical(@carried, other.carried)
    and @emitted == other.emitted
    and @has_ended == other.has_ended
    and @is_stuck_on_format == other.is_stuck_on_format
    and if @agenda is some(mine) {
      other.agenda is some(theirs) and mine.is_same_as(theirs)
    } else {
      identical(self, Reader { ..other, backlog_room: @backlog_room, carried_room: @carried_room })
    }
}

// It has just what the checkpoint does, and carries nothing for any upgrades that were added.
internal spec fn Reader.goes_on_from(self, checkpoint: Checkpoint<Event>) -> Bool {
  identical(@backlog, checkpoint.backlog.value)
    and checkpoint.carried.value.is_prefix_of(@carried)
    and (every stage in checkpoint.carried.value.size..@carried.size { @carried[stage].size == 0 })
    and @emitted == checkpoint.emitted
    and @has_ended == checkpoint.has_ended
    and @is_stuck_on_format == checkpoint.is_stuck_on_format
}

internal spec fn Reader.has_passed(self, entity: Str, place: Int) -> Bool {
  @backlog.has_passed(entity, place)
}

// What a reader holds is in order, fits its upgrades, and won't be pushed again.
spec fn is_sound<Event: Owned>(
  upgrades: Upgrades<Event>,
  backlog: Backlog<Event>,
  carried: Carried<Event>,
  emitted: Int,
) -> Bool {
  upgrades.could_carry(carried)
    and backlog.is_within(upgrades.combines())
    and backlog.is_in_order()
    and backlog.has_read_all()
    and if backlog.position is none {
      emitted == 0 and every values in carried { values.size == 0 }
    }
}

spec fn carries_the_same<Event: Owned>(before: Carried<Event>, after: Carried<Event>) -> Bool {
  before.size == after.size and every stage, values in after {
    values.size == before[stage].size
      and every entity: Text { identical(values.get(entity), before[stage].get(entity)) }
  }
}
