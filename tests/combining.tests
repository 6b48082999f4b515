import json
import upgrader { Checkpoint, Join, Reader, Stored, Stuck }
import ./reads { Format, drain, lines, reloaded, report_from }
import ./shop { Event, address_upgrades, reader_of, shop_upgrades }

test "each entity has its own combination, which holds up no other" {
  events: List<(Str, Event)> = [
    ("ann", :street("Elm")),
    ("bob", :street("Oak")),
    ("cy", :paid(1)),
    ("bob", :town("Bath")),
    ("ann", :town("York")),
  ]
  var reader = reader_of(events, address_upgrades())
  expect lines(edit reader) == [
    "#0 cy [3] paid(1)",
    `#1 bob [2, 4] addressed("Oak, Bath")`,
    `#2 ann [1, 5] addressed("Elm, York")`,
  ]
}

test "an event between the parts waits, and comes out after the combined event" {
  var reader = reader_of([("ann", :street("Elm")), ("ann", :paid(1))], address_upgrades())
  expect reader.next() is none
  reader.push(Stored { position: 3, entity: "ann", event: :town("York") })
  expect lines(edit reader) == [`#0 ann [1, 3] addressed("Elm, York")`, "#1 ann [2] paid(1)"]
}

test "combinations of one entity may overlap" {
  events: List<Event> = [:street("Elm"), :street("Oak"), :town("York"), :paid(1), :town("Bath")]
  var reader = reader_of(events.map(event => ("ann", event)), address_upgrades())
  expect lines(edit reader) == [
    `#0 ann [1, 3] addressed("Elm, York")`,
    `#1 ann [2, 5] addressed("Oak, Bath")`,
    "#2 ann [4] paid(1)",
  ]
}

fn is_added(event: Event) -> Bool { event is :added(_) }

// Gathers a run of items, which only the next event shows to be over.
fn join_items(parts: [Event], next: Event) -> Join<Event> {
  if is_added(next) { :part } else { :ended(:added("{parts.size} items")) }
}

test "an event can end a combination without being a part of it" {
  var upgrades = shop_upgrades()
  upgrades.combine("items", is_added, join_items)
  var reader = reader_of(
    [("ann", :basket(["tea", "jam"])), ("ann", :added("egg")), ("ann", :paid(1))],
    upgrades,
  )
  expect lines(edit reader) == [`#0 ann [1, 2] added("3 items")`, "#1 ann [3] paid(1)"]
}

fn is_addressed(event: Event) -> Bool { event is :addressed(_) }

fn join_route(parts: [Event], next: Event) -> Join<Event> {
  (:addressed(from), :addressed(to)) = (parts[0], next) else return :unrelated
  :complete(:addressed("{from} to {to}"))
}

test "combined events can be combined again" {
  var upgrades = address_upgrades()
  upgrades.combine("routes", is_addressed, join_route)
  events: List<Event> = [:street("Elm"), :street("Oak"), :town("York"), :paid(1), :town("Bath")]
  var reader = reader_of(events.map(event => ("ann", event)), upgrades)
  expect lines(edit reader)
    == [`#0 ann [1, 2, 3, 5] addressed("Elm, York to Oak, Bath")`, "#1 ann [4] paid(1)"]
}

test "a combination stays open if an event that it refuses is skipped" {
  events: List<Event> = [:street("Elm"), :town(""), :town("York")]
  var reader = reader_of(events.map(event => ("ann", event)), address_upgrades())
  stuck = report_from(edit reader)
  expect stuck is Stuck { sources: [2], cause: :refused("addresses", _), .. }
  expect reader.skip(stuck) == :town("")
  expect lines(edit reader) == [`#0 ann [1, 3] addressed("Elm, York")`]
}

fn mid_address() -> Reader<Event> {
  var reader = reader_of([("ann", :street("Elm")), ("ann", :paid(1))], address_upgrades())
  _ = drain(edit reader)
  reader
}

test "a read resumes from the middle of a combination" {
  var resumed =
    Reader.resume(address_upgrades(), reloaded(mid_address().checkpoint(), each(Format.all)))
  resumed.push(Stored { position: 3, entity: "ann", event: :town("York") })
  expect lines(edit resumed) == [`#0 ann [1, 3] addressed("Elm, York")`, "#1 ann [2] paid(1)"]
}

test "a checkpoint whose combination is damaged is refused" {
  saved = json.encode(mid_address().checkpoint())
  (good, bad) = each(
    (`"stage":3`, `"stage":2`),
    (`"stage":3`, `"stage":4`),
    (`"open":{`, `"open":{"bob":[],`),
    (`"parts":[{"street":"Elm"}]`, `"parts":[]`),
    (`"carried":{"versioned":[{},`, `"carried":{"versioned":[`),
  )
  expect saved.contains(good)
  damaged = json.decode<Checkpoint<Event>>(saved.replace(good, bad))
  expect Reader.resume(address_upgrades(), damaged) fails :damaged
}
