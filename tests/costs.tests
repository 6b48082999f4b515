// Checks that what a reader holds doesn't grow faster than the stream.
import sim
import upgrader { Join, Reader, Stored, Upgrades }

type Event = begin | row | commit | batch(rows: Int) | entry

fn is_entry(event: Event) -> Bool { event is :entry }
fn is_begin(event: Event) -> Bool { event is :begin }

fn join_rows(parts: [Event], next: Event) -> Join<Event> {
  if next is :commit { :complete(:batch(parts.size - 1)) } else { :part }
}

fn to_entries(event: Event) -> List<Event>? {
  :batch(rows) = event else return none
  List.filled(rows, Event.entry)
}

test "a transaction that's gathered and split again takes memory in proportion to its rows" {
  rows = 2_000
  var upgrades = Upgrades<Event>.new(is_entry)
  upgrades.combine("transactions", is_begin, join_rows)
  upgrades.split("entries", to_entries)
  var reader = Reader.new(upgrades)
  reader.push(Stored { position: 0, entity: "ann", event: :begin })
  for position in 1..=rows { reader.push(Stored { position, entity: "ann", event: :row }) }
  expect reader.next() is none

  reader.push(Stored { position: rows + 1, entity: "ann", event: :commit })
  expect sim.bytes_allocated(() => { _ = reader.next() }) < 1_000 * rows

  // Each entry still names every stored event of the transaction.
  expect reader.next()?.sources == List.filled_by(rows + 2, position => position)
}
