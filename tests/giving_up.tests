// Calls `abandon` and `skip` at the wrong moment, which mustn't lose any history.
import bytes { Bytes }
import json { Json }
import upgrader { Join, Reader, Refusal, Stored, Stuck, Upgrades }
import ./reads { Format, next_line, reloaded, report_from }

// Nothing upgrades a voucher, which is in an old format.
type Event =
  | street(Text)
  | town(Text)
  | first_name(Text)
  | last_name(Text)
  | basket
  | voucher(Int)
  | addressed(Text)
  | named(Text)

Event is Json, Bytes

fn is_current(event: Event) -> Bool { event is :addressed(_) | :named(_) }
fn is_street(event: Event) -> Bool { event is :street(_) }
fn is_first_name(event: Event) -> Bool { event is :first_name(_) }

fn join_address(parts: [Event], next: Event) -> Join<Event> {
  (:street(street), :town(town)) = (parts[0], next) else return :unrelated
  if town == "" { fail Refusal { reason: "the town is blank" } }
  :complete(:addressed("{street}, {town}"))
}

fn join_name(parts: [Event], next: Event) -> Join<Event> {
  (:first_name(first), :last_name(last)) = (parts[0], next) else return :unrelated
  :complete(:named("{first} {last}"))
}

fn to_vouchers(event: Event) -> List<Event>? {
  if event is :basket { [:voucher(1), :voucher(2)] } else { none }
}

fn upgrades() -> Upgrades<Event> {
  var all = Upgrades<Event>.new(is_current)
  all.split("baskets", to_vouchers)
  all.combine("addresses", is_street, join_address)
  all.combine("names", is_first_name, join_name)
  all
}

// Gives the events the positions 1, 2, 3 and so on.
fn reader_of(events: [(Str, Event)]) -> Reader<Event> {
  var reader = Reader.new(upgrades())
  for i, (entity, event) in events { reader.push(Stored { position: i + 1, entity, event }) }
  reader
}

// Restarts from a checkpoint that's saved in this format, if there is one.
fn restart(edit reader: Reader<Event>, format: Format?) {
  reader = Reader.resume(upgrades(), reloaded(reader.checkpoint(), format else return))
}

fn expect_unread(edit reader: Reader<Event>, entity: Str) {
  before = json.encode(reader.checkpoint())
  expect reader.abandon(entity) fails :unread
  expect json.encode(reader.checkpoint()) == before
}

test "abandon keeps a combination whose last part another abandon has just let out" {
  var reader =
    reader_of([("ann", :first_name("Ann")), ("ann", :street("Elm")), ("ann", :last_name("Lee"))])
  expect reader.next() is none
  expect reader.abandon("ann") is some(address)
    and address.upgrade == "addresses"
    and address.sources == [2]
  expect_unread(edit reader, "ann")
  expect next_line(edit reader) == `#0 ann [1, 3] named("Ann Lee")`
  expect reader.abandon("ann") is none
  reader.finish()
}

test "abandon fails while an event is unread, even for an entity that has nothing open" {
  var reader = reader_of([("ann", :street("Elm"))])
  expect reader.next() is none
  reader.push(Stored { position: 2, entity: "ann", event: :town("York") })
  expect_unread(edit reader, "ann")
  expect_unread(edit reader, "cy")
  expect next_line(edit reader) == `#0 ann [1, 2] addressed("Elm, York")`
}

test "abandon fails while the read is stuck on another entity" {
  var reader = reader_of([("ann", :street("Elm")), ("bob", :voucher(1)), ("ann", :town("York"))])
  stuck = report_from(edit reader)
  expect stuck.entity == "bob" and stuck.sources == [2]
  expect_unread(edit reader, "ann")
  expect reader.skip(stuck) == :voucher(1)
  expect next_line(edit reader) == `#0 ann [1, 3] addressed("Elm, York")`
}

test "abandon gets past a refused part, and then waits for what it let out to be read" {
  var reader = reader_of([
    ("ann", :first_name("Ann")),
    ("ann", :street("Elm")),
    ("ann", :street("Oak")),
    ("ann", :town("")),
  ])

  for position in [2, 3] {
    expect reader.next() fails Stuck { sources: [4], .. }
    expect reader.abandon("ann")?.sources == [position]
    expect_unread(edit reader, "ann")
  }
}

test "skip keeps an event that an abandon has put ahead of the reported one, across restarts" {
  formats: List<Format?> = [none, :json, :bytes]
  var reader = reader_of([("ann", :street("Elm")), ("ann", :voucher(1)), ("ann", :town(""))])
  stuck = report_from(edit reader)
  expect stuck is Stuck { sources: [3], cause: :refused("addresses", _), .. }
  restart(edit reader, each(formats))
  expect reader.abandon("ann") is some(address)
    and address.sources == [1]
    and address.waiting.map(held => held.event) == [:voucher(1)]
  restart(edit reader, each(formats))
  expect reader.skip(stuck) is none
  restart(edit reader, each(formats))
  expect reader.next() fails Stuck { sources: [2], cause: :not_current, .. }
}

test "skipping twice doesn't take the next event that's stuck" {
  var reader = reader_of([("ann", :voucher(1)), ("bob", :voucher(2))])
  stuck = report_from(edit reader)
  expect stuck.entity == "ann" and stuck.sources == [1]
  expect reader.skip(stuck) == :voucher(1)
  expect reader.skip(stuck) is none
  expect reader.next() fails Stuck { entity: "bob", sources: [2], .. }
}

test "one report serves for each piece of a split that's stuck in the same way" {
  var reader = reader_of([("ann", :basket)])
  stuck = report_from(edit reader)
  expect stuck.sources == [1]
  expect reader.skip(stuck) == :voucher(1)
  expect reader.skip(stuck) == :voucher(2)
  expect reader.skip(stuck) is none
  reader.finish()
}

test "skip does nothing if any part of its report is wrong" {
  var reader = reader_of([("ann", :street("Elm")), ("ann", :town(""))])
  stuck = report_from(edit reader)
  wrong = each(
    Stuck { ..stuck, entity: "bob" },
    Stuck { ..stuck, sources: [1, 2] },
    Stuck { ..stuck, sources: [] },
    Stuck { ..stuck, cause: :not_current },
    Stuck { ..stuck, cause: :refused("names", "the town is blank") },
    Stuck { ..stuck, cause: :refused("addresses", "") },
  )
  expect reader.skip(wrong) is none
  expect reader.skip(stuck) == :town("")
}
