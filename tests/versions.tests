// A record in the user's events gets a new version between saving a checkpoint and resuming it.
import bytes { Bytes }
import codec
import json
import upgrader { Checkpoint, EarlierCheckpoint, Reader }
import ./amounts {
  Cents, Dollars, Event, Kind, Place, Progress, migrated, no_upgrades, store_amount, upgrades,
}
import ./reads { lines }

test "an unread payment in dollars is resumed in cents, and is only converted once" {
  var old_read = Reader.new(no_upgrades<Dollars>())
  store_amount(edit old_read, :payment, 2)

  checkpoint = migrated<Dollars, Cents>(old_read.checkpoint(), each(Place.all))
  var reader = Reader.resume(no_upgrades<Cents>(), checkpoint)
  if each(false, true) {
    again = migrated<Cents, Cents>(reader.checkpoint(), each(Place.all))
    reader = Reader.resume(no_upgrades<Cents>(), again)
  }

  expect lines(edit reader) == ["#0 ann [1] payment 200"]
}

test "a part, a waiting event and a carried value are converted too" {
  var old_read = Reader.new(upgrades<Dollars>())
  store_amount(edit old_read, :payment, 2)
  store_amount(edit old_read, :deposit, 3)
  store_amount(edit old_read, :payment, 4)
  expect lines(edit old_read) == ["#0 ann [1] payment 2"]

  checkpoint = migrated<Dollars, Cents>(old_read.checkpoint(), each(Place.all))
  var reader = Reader.resume(upgrades<Cents>(), checkpoint)
  store_amount(edit reader, :balance, 500)
  store_amount(edit reader, :refund, 0)
  expect lines(edit reader)
    == ["#1 ann [2, 4] order 800", "#2 ann [3] payment 400", "#3 ann [5] refund 400"]
}

test "saved samples of that checkpoint are still read and converted" {
  as_json = [
    `{"upgrades":["carry last","combine orders"],"backlog":{"versioned":{"position":3,"queue":[],`,
    `"open":{"ann":[{"stage":1,"parts":[{"kind":"deposit","money":{"amount":3}}],"sources":[2],`,
    `"waiting":[{"sources":[3],"event":{"kind":"payment","money":{"amount":4}}}]}]}}},`,
    `"carried":{"versioned":[{"ann":{"kind":"payment","money":{"amount":4}}},{}]},"emitted":1}`,
  ]
  as_hex = [
    "8800008c67d967ba6c41a6b0b4a9c825d6020000624a6361727279206c6173744e636f6d62696e65206f726465",
    "727301e0839717674c45dd6243616e6ea104771272e82fea18fc01a102af2e2fea821f28503b81cc3904c0d392",
    "41034102a1021f28503b81cc3903c0149f6003626243616e6e821f28503b81cc3904c0d39260",
  ]
  checkpoint = each(
    json.decode<Checkpoint<Event<Cents>>>(as_json.join("")),
    try from_hex<Checkpoint<Event<Cents>>>(as_hex),
  )

  var reader = Reader.resume(upgrades<Cents>(), checkpoint)
  store_amount(edit reader, :balance, 500)
  store_amount(edit reader, :refund, 0)
  expect lines(edit reader)
    == ["#1 ann [2, 4] order 800", "#2 ann [3] payment 400", "#3 ann [5] refund 400"]
}

type Entity = ann | bob
type Step = push(Entity, Kind, dollars: u8) | next | restart(Place)

// Takes a step in the release that has cents, which reads a stored event by converting it.
fn step_in_cents(edit reader: Reader<Event<Cents>>, step: Step) {
  match step {
    :push(entity, kind, dollars) => {
      stored = json.encode(Event { kind, money: Dollars { amount: dollars } })
      store_amount(edit reader, kind, json.decode<Event<Cents>>(stored).money.amount, entity.name)
    }
    :next => _ = reader.next()
    :restart(place) => {
      reader = Reader.resume(upgrades<Cents>(), migrated<Cents, Cents>(reader.checkpoint(), place))
    }
  }
}

test "wherever and whenever a checkpoint is saved, a new version gives what it would from the start" (
  before: List<Step>,
  place: Place,
  after: List<Step>,
) {
  var old_read = Reader.new(upgrades<Dollars>()), steady = Reader.new(upgrades<Cents>())
  for step in before {
    match step {
      :push(entity, kind, dollars) => store_amount(edit old_read, kind, dollars, entity.name)
      :next => _ = old_read.next()
      :restart(_) => continue
    }

    step_in_cents(edit steady, step)
  }

  checkpoint = migrated<Dollars, Cents>(old_read.checkpoint(), place)
  var resumed = Reader.resume(upgrades<Cents>(), checkpoint)
  for step in after {
    step_in_cents(edit resumed, step)
    if step is not :restart(_) { step_in_cents(edit steady, step) }
  }

  expect lines(edit resumed) == lines(edit steady)
  expect resumed.unfinished() == steady.unfinished()
}

// The rest are about checkpoints that an earlier version of the package saved.

fn from_hex<T: Bytes<bytes.Anywhere> + Owned>(hex: [Str]) -> T? {
  bytes.try_decode<T>(codec.from_hex(hex.join("")) else panic("it's hex"))
}

fn lines_from(take checkpoint: Checkpoint<Event<Cents>>) -> List<Text> {
  if each(false, true) {
    checkpoint = migrated<Cents, Cents>(checkpoint, each(Place.all))
  }

  var reader = Reader.resume(no_upgrades<Cents>(), checkpoint)
  lines(edit reader)
}

fn earlier_json(amount: Int) -> Text {
  [
    `{"upgrades":[],"backlog":{"position":1,"queue":[{"entity":"ann","sources":[1],`,
    `"event":{"kind":"payment","money":{"amount":AMOUNT}},"stage":0}],"open":{}},`,
    `"carried":[],"emitted":0}`,
  ].join("").replace("AMOUNT", "{amount}")
}

test "an earlier checkpoint that was saved by itself in cents isn't converted again" {
  as_json = earlier_json(300)
  as_hex = [
    "86d967ba6c41a6b0b4a9c825d6006000e0839717674c45dd60a1047712e526af2e2fea0043616e6e821f28503b",
    "81cc39192c01c0d39241010160",
  ]
  expect from_hex<Checkpoint<Event<Cents>>>(as_hex) is none

  checkpoint = each(
    json.decode<Checkpoint<Event<Cents>>>(as_json),
    json.decode_saved<Checkpoint<Event<Cents>>>(as_json),
    json.decode<List<Checkpoint<Event<Cents>>>>("[{as_json}]")[0],
    (try from_hex<EarlierCheckpoint<Event<Cents>>>(as_hex)).into_checkpoint(),
  )
  expect lines_from(checkpoint) == ["#0 ann [1] payment 300"]
}

test "nor is a value that it carries" {
  as_json = [
    `{"upgrades":["carry last","combine orders"],"backlog":{"position":1,"queue":[],"open":{}},`,
    `"carried":[{"ann":{"kind":"payment","money":{"amount":300}}},{}],"emitted":1}`,
  ]
  as_hex = [
    "86d967ba6c41a6b0b4a9c825d600624a6361727279206c6173744e636f6d62696e65206f726465727301e08397",
    "17674c45dd606001626243616e6e821f28503b81cc39192c01c0d39260",
  ]
  checkpoint = each(
    json.decode<Checkpoint<Event<Cents>>>(as_json.join("")),
    (try from_hex<EarlierCheckpoint<Event<Cents>>>(as_hex)).into_checkpoint(),
  )

  var reader = Reader.resume(upgrades<Cents>(), checkpoint)
  store_amount(edit reader, :refund, 0)
  expect lines(edit reader) == ["#1 ann [2] refund 300"]
}

// A user's record, in the two versions that README.md shows.
data Saved { checkpoint: Checkpoint<Event<Cents>> }
data SavedV1 { checkpoint: EarlierCheckpoint<Event<Cents>> }

Saved is Bytes {
  is_saved = true
  version = 2

  fn upgrade(take old: SavedV1) -> Saved { Saved { checkpoint: old.checkpoint.into_checkpoint() } }
}

SavedV1 is Bytes

test "an earlier checkpoint that was saved in a record in dollars is converted" {
  as_hex = [
    "819b5286d967ba6c41a6b0b4a9c825d6006000e0839717674c45dd60a1047712e526af2e2fea0043616e6e821f",
    "28503b81cc3902c0d39241010160",
  ]
  expect from_hex<Progress<Cents>>(as_hex) is none

  checkpoint = each(
    json.decode<Progress<Cents>>("\{\"checkpoint\":{earlier_json(2)}}").checkpoint,
    (try from_hex<Saved>(as_hex)).checkpoint,
  )
  expect lines_from(checkpoint) == ["#0 ann [1] payment 200"]
}

test "a checkpoint that has versions can't be read as an earlier one" {
  saved = bytes.encode(Reader.new(no_upgrades<Dollars>()).checkpoint())
  expect bytes.try_decode<EarlierCheckpoint<Event<Cents>>>(saved) is none
}
