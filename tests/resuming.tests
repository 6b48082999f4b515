import json
import upgrader { Checkpoint, OutOfOrder, Reader, Stored, Stuck, Upgrades }
import ./kinds { Kind, declare_idle }
import ./reads { Format, drain, lines, reloaded }
import ./shop { Event, is_current, reader_of, shop_upgrades, to_cents, upgrades_named }

test "a read resumes after any event, even between the pieces of a split" {
  var reader = reader_of([("ann", :basket(["tea", "jam", "egg"])), ("bob", :dollars(2))])
  for _ in 0..each(0..=4) { _ = reader.next() }
  var resumed = Reader.resume(shop_upgrades(), reloaded(reader.checkpoint(), each(Format.all)))
  expect resumed.position() == 2
  expect drain(edit resumed) == drain(edit reader)
}

test "a checkpoint from before the first event resumes at the start" {
  resumed = Reader.resume(shop_upgrades(), reloaded(Reader.new(shop_upgrades()).checkpoint()))
  expect resumed.position() is none
}

test "a resumed reader refuses an event that it had already taken" {
  var resumed =
    Reader.resume(shop_upgrades(), reloaded(reader_of([("ann", :paid(1))]).checkpoint()))
  expect resumed.push(Stored { position: 1, entity: "ann", event: :paid(1) }) fails OutOfOrder {
    position: 1,
    previous: 1,
  }
}

test "a checkpoint is refused if upgrades were inserted, removed, renamed or reordered" {
  names =
    each("pings baskets honey cents", "pings baskets", "pings baskets pence", "baskets pings cents")
  upgrades = upgrades_named(names)
  expect Reader.resume(upgrades, reloaded(reader_of([]).checkpoint())) fails :other_upgrades(_, _)
}

fn only(kind: Kind) -> Upgrades<Event> {
  var upgrades = Upgrades<Event>.new(is_current)
  declare_idle(edit upgrades, kind, "x")
  upgrades
}

test "a checkpoint is refused if an upgrade keeps its name and changes its kind" {
  (before, after) = (each(Kind.all), each(Kind.all))
  checkpoint = Reader.new(only(before)).checkpoint()
  if before == after {
    expect Reader.resume(only(after), checkpoint) succeeds
  } else {
    expect Reader.resume(only(after), checkpoint) fails :other_upgrades(saved, declared)
      and saved == ["{before} x"]
      and declared == ["{after} x"]
  }
}

fn too_much_is_nothing(event: Event) -> Event? {
  to_cents(event) catch _ { :paid(0) }
}

test "a read that was stuck resumes once the upgrade's function is mended" {
  var reader = reader_of([("ann", :dollars(Int.max_value()))])
  expect reader.next() fails Stuck { .. }

  var mended = upgrades_named("pings baskets")
  mended.rewrite("cents", too_much_is_nothing)
  var resumed = Reader.resume(mended, reloaded(reader.checkpoint()))
  expect lines(edit resumed) == ["#0 ann [1] paid(0)"]
}

test "a checkpoint whose event is past the last upgrade is refused" {
  saved = json.encode(reader_of([("ann", :paid(1))]).checkpoint())
  damaged = json.decode<Checkpoint<Event>>(saved.replace(`"stage":0`, `"stage":4`))
  expect Reader.resume(shop_upgrades(), damaged) fails :damaged
}
