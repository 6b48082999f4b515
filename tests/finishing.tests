import json
import upgrader { Reader, Stored, StreamEnded, Unfinished, Waiting }
import ./reads { Format, drain, lines, reloaded }
import ./shop { Event, address_upgrades, reader_of }

test "a read finishes once every event is out, and not before" {
  var reader = reader_of([("ann", :street("Elm")), ("ann", :town("York"))], address_upgrades())
  expect reader.finish() fails :unread
  _ = drain(edit reader)
  reader.finish()
}

fn without_towns() -> Reader<Event> {
  events: List<(Str, Event)> = [
    ("cy", :street("Ash")),
    ("bob", :street("Oak")),
    ("ann", :street("Elm")),
    ("cy", :town("Hull")),
    ("ann", :dollars(1)),
  ]
  var reader = reader_of(events, address_upgrades())
  expect drain(edit reader).size == 1
  reader
}

test "unfinished combinations are reported, oldest first, with the events that they hold up" {
  reader =
    each(without_towns(), Reader.resume(address_upgrades(), reloaded(without_towns().checkpoint())))
  bob = Unfinished<Event> {
    upgrade: "addresses",
    entity: "bob",
    sources: [2],
    parts: [:street("Oak")],
    waiting: [],
  }

  ann = Unfinished<Event> {
    upgrade: "addresses",
    entity: "ann",
    sources: [3],
    parts: [:street("Elm")],
    waiting: [Waiting { sources: Frozen.of([5]), event: :paid(100) }],
  }

  expect reader.unfinished() == [bob, ann]

  reader.finish() catch incomplete {
    expect incomplete == :unfinished([bob, ann])
    expect "{incomplete}"
      == `the stream ended in the middle of "addresses" of bob from [2], "addresses" of ann from [3]`
    return
  }

  panic("it finished")
}

test "a read that couldn't finish goes on when the stream grows" {
  var reader = without_towns()
  expect reader.finish() fails :unfinished(_)
  reader.push(Stored { position: 6, entity: "ann", event: :town("York") })
  reader.push(Stored { position: 7, entity: "bob", event: :town("Bath") })
  expect drain(edit reader).size == 3
  reader.finish()
}

test "abandoning a combination returns its parts, and lets the events behind it out" {
  var reader = without_towns()
  expect reader.abandon("cy") is none
  expect reader.abandon("ann")?.parts == [:street("Elm")]
  expect lines(edit reader) == ["#1 ann [5] paid(100)"]
  expect reader.unfinished().map(each => each.entity) == ["bob"]
}

test "an event that an abandoned combination held up can open another" {
  var reader = reader_of([("ann", :street("Elm")), ("ann", :street("Oak"))], address_upgrades())
  expect reader.next() is none
  expect reader.abandon("ann")?.sources == [1]
  expect reader.finish() fails :unread
  expect reader.next() is none
  expect reader.abandon("ann")?.sources == [2]
  reader.finish()
}

test "a push after the end fails and changes nothing, even after a restart" {
  var reader = each(without_towns(), Reader.new(address_upgrades()))
  reader.end()
  saved = json.encode(reader.checkpoint())
  if each(false, true) { reader.end() }
  reader =
    each(reader, Reader.resume(address_upgrades(), reloaded(reader.checkpoint(), each(Format.all))))
  position = each(1, 6)
  expect reader.push(Stored { position, entity: "ann", event: :town("York") }) fails StreamEnded(
    ended
  ) and ended.position == position
  expect json.encode(reader.checkpoint()) == saved
}

test "what was pushed before the end is still read, and what stays open is reported" {
  var reader = without_towns()
  reader.push(Stored { position: 6, entity: "ann", event: :town("York") })
  reader.end()
  expect reader.finish() fails :unread
  expect lines(edit reader) == [`#1 ann [3, 6] addressed("Elm, York")`, "#2 ann [5] paid(100)"]
  expect reader.finish() fails :unfinished([bob]) and bob.sources == [2]
}
