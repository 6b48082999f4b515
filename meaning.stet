// What a list of upgrades means, for one entity alone. Only claims use this, and it shares no code
// with the reader that's proved to follow it.

part proofs/meaning

import ./backlog { is_ascending }
import ./upgrades { Action, Join, Memory, Refusal, Upgrade, Upgrades }

pub spec data Item<Event: Owned> { sources: List<Int>, event: Event }

pub spec fn Item.place(self) -> Int { @sources.first() else 0 }

// A point that a read can reach.
pub spec type Mark = at(position: Int) | end

// Any number of one entity's stored events, and how far the whole stream goes. A claim about every
// List would stop at 2^48 of them.
pub spec data Stream<Event: Owned> { items: List<Item<Event>>, last: Mark }

// The same stream, with these events before it.
pub spec fn Stream.led_by(self, items: [Item<Event>]) -> Stream<Event> {
  Stream { items: items + @items, last: @last }
}

pub spec fn Stream.lines(self) -> [Line<Event>] { events(@items) + [Line<Event>.reached(@last)] }

// An open combination, with the events that wait behind it.
pub spec data Gathered<Event: Owned> {
  parts: List<Event>,
  sources: List<Int>,
  waiting: List<Item<Event>>,
}

// One line of an entity's story, which is all that a read tells the user about that entity.
pub spec type Line<Event: Owned> =
  | event(Item<Event>)
  | refused(Item<Event>, upgrade: Text, reason: Text)
  | outdated(Item<Event>)
  | unfinished(upgrade: Text, Gathered<Event>)
  | reached(Mark)  // This tells later upgrades that nothing earlier can come. The user isn't told.

// How far the line shows the read to have got.
pub spec fn Line.mark(self) -> Mark? {
  match self {
    :event(item) => :at(item.place())
    :reached(mark) => mark
    else => none
  }
}

// What one upgrade keeps for the entity from one event to the next.
pub spec data Kept<Event: Owned> { carried: Event? = none, open: Gathered<Event>? = none }

// An upgrade's answer to one event: what it passes on, what it keeps, and what it looks at again.
pub spec data Turn<Event: Owned> {
  out: List<Item<Event>> = [],
  kept: Kept<Event>,
  again: List<Item<Event>> = [],
}

// Asks the user's functions what an upgrade does with one event.
pub spec fn turn<Event: Owned>(
  action: Action<Event>,
  kept: Kept<Event>,
  item: Item<Event>,
) -> Turn<Event> fails Refusal {
  Item { sources, event } = item
  match action {
    :rewrite(rewrite) => {
      if rewrite(event) fails refusal { fail refusal }
      if rewrite(event) returns rewritten {
        return Turn { out: [Item { sources, event: rewritten else event }], kept }
      }
    }
    :split(split) => {
      if split(event) fails refusal { fail refusal }
      if split(event) returns none { return Turn { out: [item], kept } }
      if split(event) returns some(pieces) {
        return Turn { out: pieces.map(piece => Item { sources, event: piece }), kept }
      }
    }
    :drop(is_obsolete) => {
      if is_obsolete(event) fails refusal { fail refusal }
      if is_obsolete(event) returns true { return Turn { kept } }
      if is_obsolete(event) returns false { return Turn { out: [item], kept } }
    }
    :carry(memory, fill) => {
      if fill(kept.carried, event) fails refusal { fail refusal }
      if fill(kept.carried, event) returns filled and memory(filled else event) returns choice {
        return carry_turn(kept, Item { sources, event: filled else event }, choice)
      }
    }
    :combine(starts, join, _) => if kept.open is some(open) {
      if open.parts.size <= 1 << 48 {  // No list in a program is longer.
        if join(open.parts, event) fails refusal { fail refusal }
        if join(open.parts, event) returns choice { return join_turn(kept, open, item, choice) }
      }
    } else {
      opened = Gathered { parts: [event], sources, waiting: [] }
      if starts(event) returns true { return Turn { kept: Kept { ..kept, open: opened } } }
      if starts(event) returns false { return Turn { out: [item], kept } }
    }
  }

  // The function panics or runs forever. So does the reader, and its story goes no further.
  Turn { kept }
}

spec fn carry_turn<Event: Owned>(
  kept: Kept<Event>,
  outcome: Item<Event>,
  choice: Memory,
) -> Turn<Event> {
  carried: Event? = match choice {
    :keep => kept.carried
    :remember => outcome.event
    :forget => none
  }

  Turn { out: [outcome], kept: Kept { ..kept, carried } }
}

pub spec fn join_turn<Event: Owned>(
  kept: Kept<Event>,
  open: Gathered<Event>,
  item: Item<Event>,
  choice: Join<Event>,
) -> Turn<Event> {
  held = Gathered { ..open, waiting: open.waiting + [item] }
  grown = Gathered {
    ..open,
    parts: open.parts + [item.event],
    sources: union(open.sources, item.sources),
  }

  closed = Kept { ..kept, open: none }
  match choice {
    :unrelated => Turn { kept: Kept { ..kept, open: held } }
    :part => Turn { kept: Kept { ..kept, open: grown } }
    :complete(event) => Turn {
      out: [Item { sources: grown.sources, event }],
      kept: closed,
      again: open.waiting,
    }
    :ended(event) => Turn {
      out: [Item { sources: open.sources, event }],
      kept: closed,
      again: held.waiting,
    }
  }
}

// Whether a combination that has this first source falls back when the mark gets to it.
pub spec fn expires<Event: Owned>(action: Action<Event>, first: Int, mark: Mark) -> Bool {
  :combine(_, _, some(fallback)) = action else return false
  :at(position) = mark else return true
  fallback.limit is some(limit) and position > first + limit
}

pub spec fn Kept.expires(self, action: Action<Event>, mark: Mark) -> Bool {
  @open?.sources.first() is some(first) and expires(action, first, mark)
}

// Asks the user's fallback what an open combination becomes.
pub spec fn fallback_turn<Event: Owned>(action: Action<Event>, kept: Kept<Event>) -> Turn<Event> {
  closed = Kept { ..kept, open: none }
  if action is :combine(_, _, some(fallback))
      and kept.open is some(open)
      and open.parts.size <= 1 << 48
      and fallback.make(open.parts) returns event {
    return Turn { out: [Item { sources: open.sources, event }], kept: closed, again: open.waiting }
  }

  // The function panics or runs forever.
  Turn { kept: closed }
}

// Merges two ascending lists, and lists a source that's in both only once.
pub spec fn union(a: [Int], b: [Int]) -> [Int] {
  claim every source: Int { result.has(source) == (a.has(source) or b.has(source)) }
  claim if is_ascending(a) and is_ascending(b) { is_ascending(result) }
  decreases a.size + b.size

  if a.size == 0 or b.size == 0 { return a + b }
  if a[0] < b[0] { return [a[0]] + union(a[1..], b) }
  [b[0]] + union(if a[0] == b[0] { a[1..] } else { a }, b[1..])
}

pub spec fn events<Event: Owned>(items: [Item<Event>]) -> [Line<Event>] {
  items.map(item => Line<Event>.event(item))
}

// Runs one upgrade over the rest of a story. A refused event is reported and left out, as it is
// once the user has skipped it.
pub spec fn through<Event: Owned>(
  upgrade: Upgrade<Event>,
  kept: Kept<Event>,
  lines: [Line<Event>],
) -> [Line<Event>] {
  decreases (
    lines.size + if kept.open is some(open) { open.waiting.size + 1 } else { 0 },
    lines.size,
  )

  if lines.size == 0 {
    return if kept.open is some(open) { [:unfinished(upgrade.name, open)] } else { [] }
  }

  mark = lines[0].mark() else return [lines[0]] + through(upgrade, kept, lines[1..])
  if kept.expires(upgrade.action, mark) {
    fallen = fallback_turn(upgrade.action, kept)
    return events(fallen.out) + through(upgrade, fallen.kept, events(fallen.again) + lines)
  }

  notice = kept.notice(mark)
  :event(item) = lines[0] else return notice + through(upgrade, kept, lines[1..])
  answer = turn(upgrade.action, kept, item) catch refusal {
    return notice
      + [Line<Event>.refused(item, upgrade.name, refusal.reason)]
      + through(upgrade, kept, lines[1..])
  }

  notice + events(answer.out) + through(upgrade, answer.kept, events(answer.again) + lines[1..])
}

// An upgrade tells the later ones how far the read has got, unless it has a combination open, which
// may hold their last parts.
pub spec fn Kept.notice(self, mark: Mark) -> [Line<Event>] {
  if @open is none { [Line<Event>.reached(mark)] } else { [] }
}

// An entity's whole story, given all of its stored events: each upgrade is run over them in turn.
pub spec fn story_of<Event: Owned>(
  upgrades: Upgrades<Event>,
  stored: Stream<Event>,
) -> [Line<Event>] {
  shown(upgrades, after_first(upgrades, stored, upgrades.list.size))
}

spec fn after_first<Event: Owned>(
  upgrades: Upgrades<Event>,
  stored: Stream<Event>,
  count: Int,
) -> [Line<Event>] {
  if not (0 < count <= upgrades.list.size) { return stored.lines() }
  through(upgrades.list[count - 1], Kept<Event> {}, after_first(upgrades, stored, count - 1))
}

// Where the entity stands at one upgrade: what that keeps, and the events that meet it next.
pub spec data Station<Event: Owned> { kept: Kept<Event>, queued: List<Item<Event>> }

// All that reaches the upgrade at `stage`, if `later` is the rest of the entity's stored events.
// There's a station for each upgrade, and one more after the last.
pub spec fn reaching<Event: Owned>(
  upgrades: Upgrades<Event>,
  stations: [Station<Event>],
  later: Stream<Event>,
  stage: Int,
) -> [Line<Event>] {
  if not (0 <= stage <= upgrades.list.size and stage < stations.size) { return [] }
  events(stations[stage].queued)
    + if stage == 0 {
      later.lines()
    } else {
      through(
        upgrades.list[stage - 1],
        stations[stage - 1].kept,
        reaching(upgrades, stations, later, stage - 1),
      )
    }
}

// The rest of an entity's story, if the user skips each event that gets stuck and abandons nothing.
pub spec fn story_from<Event: Owned>(
  upgrades: Upgrades<Event>,
  stations: [Station<Event>],
  later: Stream<Event>,
) -> [Line<Event>] {
  shown(upgrades, reaching(upgrades, stations, later, upgrades.list.size))
}

// The rest of an entity's story, if its stations are those of a shorter list. All that comes out of
// that list goes through each of the added upgrades in turn.
pub spec fn story_with_added<Event: Owned>(
  upgrades: Upgrades<Event>,
  stations: [Station<Event>],
  later: Stream<Event>,
) -> [Line<Event>] {
  count = stations.size - 1
  lines = reaching(upgrades, stations, later, count)
  shown(upgrades, after_added(upgrades, lines, count, upgrades.list.size))
}

spec fn after_added<Event: Owned>(
  upgrades: Upgrades<Event>,
  lines: [Line<Event>],
  from: Int,
  to: Int,
) -> [Line<Event>] {
  if not (0 <= from < to <= upgrades.list.size) { return lines }
  through(upgrades.list[to - 1], Kept<Event> {}, after_added(upgrades, lines, from, to - 1))
}

// What the user is told of the lines that come out of the last upgrade.
spec fn shown<Event: Owned>(upgrades: Upgrades<Event>, lines: [Line<Event>]) -> [Line<Event>] {
  lines.filter(line => line is not :reached(_)).map(line => judged(upgrades, line))
}

pub spec fn judged<Event: Owned>(upgrades: Upgrades<Event>, line: Line<Event>) -> Line<Event> {
  if line is :event(item) and upgrades.is_current(item.event) returns false {
    return :outdated(item)
  }

  line
}
