// Calls `abandon` and `skip` at the wrong moment, which mustn't lose any history.
import json
import upgrader { Reader, Stored, Stuck }
import ./reads { Format, next_line, report_from }
import ./shop { Event, reader_of, resumed_with, upgrades_named }

const declared = "booklets addresses names"

fn reader_for(events: [(Str, Event)]) -> Reader<Event> {
  reader_of(events, upgrades_named(declared))
}

// Restarts from a checkpoint that's saved in this format, if there is one.
fn restart(edit reader: Reader<Event>, format: Format?) {
  reader = resumed_with(reader, declared, format else return)
}

fn expect_unread(edit reader: Reader<Event>, entity: Str) {
  before = json.encode(reader.checkpoint())
  expect reader.abandon(entity) fails :unread
  expect json.encode(reader.checkpoint()) == before
}

test "abandon keeps a combination whose last part another abandon has just let out" {
  var reader =
    reader_for([("ann", :first_name("Ann")), ("ann", :street("Elm")), ("ann", :last_name("Lee"))])
  expect reader.next() is none
  expect reader.abandon("ann") is some(address)
    and address.upgrade == "addresses"
    and address.sources == [2]
  expect_unread(edit reader, "ann")
  expect next_line(edit reader) == `#0 ann [1, 3] named("Ann Lee")`
  expect reader.abandon("ann") is none
  reader.finish()
}

test "abandon fails while an event is unread, even for an entity that has nothing open" {
  var reader = reader_for([("ann", :street("Elm"))])
  expect reader.next() is none
  reader.push(Stored { position: 2, entity: "ann", event: :town("York") })
  expect_unread(edit reader, "ann")
  expect_unread(edit reader, "cy")
  expect next_line(edit reader) == `#0 ann [1, 2] addressed("Elm, York")`
}

test "abandon fails while the read is stuck on another entity" {
  var reader = reader_for([("ann", :street("Elm")), ("bob", :coupon(1)), ("ann", :town("York"))])
  stuck = report_from(edit reader)
  expect stuck.entity == "bob" and stuck.sources == [2]
  expect_unread(edit reader, "ann")
  expect reader.skip(stuck) == :coupon(1)
  expect next_line(edit reader) == `#0 ann [1, 3] addressed("Elm, York")`
}

test "abandon gets past a refused part, and then waits for what it let out to be read" {
  var reader = reader_for([
    ("ann", :first_name("Ann")),
    ("ann", :street("Elm")),
    ("ann", :street("Oak")),
    ("ann", :town("")),
  ])

  for position in [2, 3] {
    expect reader.next() fails Stuck { sources: [4], .. }
    expect reader.abandon("ann")?.sources == [position]
    expect_unread(edit reader, "ann")
  }
}

test "skip keeps an event that an abandon has put ahead of the reported one, across restarts" {
  formats: List<Format?> = [none, :json, :bytes]
  var reader = reader_for([("ann", :street("Elm")), ("ann", :coupon(1)), ("ann", :town(""))])
  stuck = report_from(edit reader)
  expect stuck is Stuck { sources: [3], cause: :refused("addresses", _), .. }
  restart(edit reader, each(formats))
  expect reader.abandon("ann") is some(address)
    and address.sources == [1]
    and address.waiting.map(held => held.event) == [:coupon(1)]
  restart(edit reader, each(formats))
  expect reader.skip(stuck) is none
  restart(edit reader, each(formats))
  expect reader.next() fails Stuck { sources: [2], cause: :not_current, .. }
}

test "skipping twice doesn't take the next event that's stuck" {
  var reader = reader_for([("ann", :coupon(1)), ("bob", :coupon(2))])
  stuck = report_from(edit reader)
  expect stuck.entity == "ann" and stuck.sources == [1]
  expect reader.skip(stuck) == :coupon(1)
  expect reader.skip(stuck) is none
  expect reader.next() fails Stuck { entity: "bob", sources: [2], .. }
}

test "one report serves for each piece of a split that's stuck in the same way" {
  var reader = reader_for([("ann", :booklet)])
  stuck = report_from(edit reader)
  expect stuck.sources == [1]
  expect reader.skip(stuck) == :coupon(1)
  expect reader.skip(stuck) == :coupon(2)
  expect reader.skip(stuck) is none
  reader.finish()
}

test "skip does nothing if any part of its report is wrong" {
  var reader = reader_for([("ann", :street("Elm")), ("ann", :town(""))])
  stuck = report_from(edit reader)
  wrong = each(
    Stuck { ..stuck, entity: "bob" },
    Stuck { ..stuck, sources: [1, 2] },
    Stuck { ..stuck, sources: [] },
    Stuck { ..stuck, cause: :not_current },
    Stuck { ..stuck, cause: :refused("names", "the town is blank") },
    Stuck { ..stuck, cause: :refused("addresses", "") },
  )
  expect reader.skip(wrong) is none
  expect reader.skip(stuck) == :town("")
}
