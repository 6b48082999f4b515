// A record in the user's events gets a new version between saving a checkpoint and resuming it.
import json
import upgrader { Reader }
import ./amounts {
  Cents, Dollars, Event, Kind, Place, migrated, no_upgrades, store_amount, upgrades,
}
import ./reads { lines }

test "an unread payment in dollars is resumed in cents, and is only converted once" {
  var old_read = Reader.new(no_upgrades<Dollars>())
  store_amount(edit old_read, :payment, 2)

  checkpoint = migrated<Dollars, Cents>(old_read.checkpoint(), each(Place.all))
  var reader = Reader.resume(no_upgrades<Cents>(), checkpoint)
  if each(false, true) {
    again = migrated<Cents, Cents>(reader.checkpoint(), each(Place.all))
    reader = Reader.resume(no_upgrades<Cents>(), again)
  }

  expect lines(edit reader) == ["#0 ann [1] payment 200"]
}

test "a part, a waiting event and a carried value are converted too" {
  var old_read = Reader.new(upgrades<Dollars>())
  store_amount(edit old_read, :payment, 2)
  store_amount(edit old_read, :deposit, 3)
  store_amount(edit old_read, :payment, 4)
  expect lines(edit old_read) == ["#0 ann [1] payment 2"]

  checkpoint = migrated<Dollars, Cents>(old_read.checkpoint(), each(Place.all))
  var reader = Reader.resume(upgrades<Cents>(), checkpoint)
  store_amount(edit reader, :balance, 500)
  store_amount(edit reader, :refund, 0)
  expect lines(edit reader)
    == ["#1 ann [2, 4] order 800", "#2 ann [3] payment 400", "#3 ann [5] refund 400"]
}

type Entity = ann | bob
type Step = push(Entity, Kind, dollars: u8) | next | restart(Place)

// Takes a step in the release that has cents, which reads a stored event by converting it.
fn step_in_cents(edit reader: Reader<Event<Cents>>, step: Step) {
  match step {
    :push(entity, kind, dollars) => {
      stored = json.encode(Event { kind, money: Dollars { amount: dollars } })
      store_amount(edit reader, kind, json.decode<Event<Cents>>(stored).money.amount, entity.name)
    }
    :next => _ = reader.next()
    :restart(place) => {
      reader = Reader.resume(upgrades<Cents>(), migrated<Cents, Cents>(reader.checkpoint(), place))
    }
  }
}

test "wherever and whenever a checkpoint is saved, a new version gives what it would from the start" (
  before: List<Step>,
  place: Place,
  after: List<Step>,
) {
  var old_read = Reader.new(upgrades<Dollars>()), steady = Reader.new(upgrades<Cents>())
  for step in before {
    match step {
      :push(entity, kind, dollars) => store_amount(edit old_read, kind, dollars, entity.name)
      :next => _ = old_read.next()
      :restart(_) => continue
    }

    step_in_cents(edit steady, step)
  }

  checkpoint = migrated<Dollars, Cents>(old_read.checkpoint(), place)
  var resumed = Reader.resume(upgrades<Cents>(), checkpoint)
  for step in after {
    step_in_cents(edit resumed, step)
    if step is not :restart(_) { step_in_cents(edit steady, step) }
  }

  expect lines(edit resumed) == lines(edit steady)
  expect resumed.unfinished() == steady.unfinished()
}
