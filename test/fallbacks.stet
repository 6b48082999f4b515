// Reads a million events with limits, while 100,000 combinations are open, and prints how long each
// shape of stream takes.

import json { Json }
import upgrader { Checkpoint, Fallback, Join, Limit, Reader, Stored, Upgrades }

type Event = street | town | first_name | payment | joined | fallen_back

Event is Json

const size = 1_000_000
const open = 100_000

fn is_current(event: Event) -> Bool { event is :payment | :joined | :fallen_back }
fn is_street(event: Event) -> Bool { event is :street }
fn is_first_name(event: Event) -> Bool { event is :first_name }
fn fall_back(_parts: [Event]) -> Event { :fallen_back }

fn join(_parts: [Event], next: Event) -> Join<Event> {
  if next is :town { :complete(:joined) } else { :unrelated }
}

fn upgrades(limit: Limit) -> Upgrades<Event> {
  var all = Upgrades<Event>.new(is_current)
  all.combine("addresses", is_street, join, Fallback { make: fall_back, limit })
  all.combine("names", is_first_name, join, Fallback { make: fall_back, limit: 1 })
  all
}

// Returns how many of the events that were ready had fallen back.
fn drain(edit reader: Reader<Event>) -> Int {
  var count = 0
  while reader.next() is some(each) {
    if each.event is :fallen_back { count += 1 }
  }

  count
}

// Reads the stream, restarts halfway, and ends it. `event_at` gives each event's entity and
// contents.
fn read(name: Str, limit: Limit, before_end: Int, at_end: Int, event_at: fn(Int) -> (Int, Event)) {
  start = Clock.monotonic()
  var reader = Reader.new(upgrades(limit)), count = 0
  for position in 0..size {
    (entity, event) = event_at(position)
    reader.push(Stored { position, entity: "entity-{entity}", event })
    count += drain(edit reader)
    if position == size / 2 {
      saved = json.encode(reader.checkpoint())
      reader = Reader.resume(upgrades(limit), json.decode<Checkpoint<Event>>(saved))
    }
  }

  reader.end()
  counts = (count, drain(edit reader))
  if counts != (before_end, at_end) { panic("{name}: {counts} fell back before and at the end") }
  reader.finish()

  taken = Clock.monotonic() - start
  Console.print("{name}: {size} events in {taken.ms()} ms")

  // This leaves room for a slow machine. Searching the combinations for each event would take
  // hours.
  if taken > 30s { panic("{name}: the read was far too slow") }
}

fn main() {
  read("every combination falls back", open - 1, size - open, open, at => (at, :street))
  read("others come and go", size, 0, open, at => {
    if at < open {
      (at, :street)
    } else {
      (open + at / 2, if at % 2 == 0 { :street } else { :town })
    }
  })

  read("each is past its deadline and waits for a newer one", size, 0, 2 * open, at => {
    if at >= 2 * open { return (at % (2 * open), :payment) }
    (at / 2, if at % 2 == 0 { :first_name } else { :street })
  })
}
