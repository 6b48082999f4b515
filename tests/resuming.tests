import json
import upgrader { BadCheckpoint, Checkpoint, OutOfOrder, Reader, Stored, Stuck, Upgrades }
import ./shop {
  Event, Format, drain, is_current, is_ping, lines, reader_of, reloaded, shop_upgrades, to_cents,
  unpack,
}

test "a read resumes after any event, even between the pieces of a split" {
  var reader = reader_of([("ann", :basket(["tea", "jam", "egg"])), ("bob", :paid_dollars(2))])
  for _ in 0..each(0..=4) { _ = reader.next() }
  var resumed = Reader.resume(shop_upgrades(), reloaded(reader, each(Format.all)))
  expect resumed.position() == 2
  expect drain(edit resumed) == drain(edit reader)
}

test "a checkpoint from before the first event resumes at the start" {
  resumed = Reader.resume(shop_upgrades(), reloaded(Reader.new(shop_upgrades())))
  expect resumed.position() is none
}

test "a resumed reader refuses an event that it had already taken" {
  var resumed = Reader.resume(shop_upgrades(), reloaded(reader_of([("ann", :paid(1))])))
  expect resumed.push(Stored { position: 1, entity: "ann", event: :paid(1) }) fails OutOfOrder {
    position: 1,
    previous: 1,
  }
}

test "a checkpoint is refused if upgrades were added, removed, renamed or reordered" {
  names =
    each("pings baskets cents more", "pings baskets", "pings baskets pence", "baskets pings cents")
  var upgrades = Upgrades<Event>.new(is_current)
  for name in names.words() {
    match name {
      "pings" => upgrades.drop(name, is_ping)
      "baskets" => upgrades.split(name, unpack)
      else => upgrades.rewrite(name, to_cents)
    }
  }

  expect Reader.resume(upgrades, reloaded(reader_of([]))) fails :other_upgrades(_, _)
}

fn too_much_is_nothing(event: Event) -> Event? {
  to_cents(event) catch _ { :paid(0) }
}

test "a read that was stuck resumes once the upgrade's function is mended" {
  var reader = reader_of([("ann", :paid_dollars(Int.max_value()))])
  expect reader.next() fails Stuck { .. }

  var mended = Upgrades<Event>.new(is_current)
  mended.drop("pings", is_ping)
  mended.split("baskets", unpack)
  mended.rewrite("cents", too_much_is_nothing)
  var resumed = Reader.resume(mended, reloaded(reader))
  expect lines(edit resumed) == ["ann [1] paid(0)"]
}

test "a checkpoint whose event is past the last upgrade is refused" {
  saved = json.encode(reader_of([("ann", :paid(1))]).checkpoint())
  damaged = json.decode<Checkpoint<Event>>(saved.replace(`"stage":0`, `"stage":4`))
  expect Reader.resume(shop_upgrades(), damaged) fails :damaged
}
