// Every saved sample of a checkpoint. Users keep checkpoints from one version of this package to
// the next, so never edit a sample. Add one whenever a saved form gains something.
//
// | Saved                 | What the sample has                       | As          | It's    |
// |-----------------------|-------------------------------------------|-------------|---------|
// | Now                   | A combination and a queued event          | JSON        | written |
// |                       | Fallbacks, and the end                    | JSON        | written |
// |                       | A read that is stuck on an old format     | JSON, bytes | written |
// |                       | The same, with nothing else               | JSON, bytes | both    |
// |                       | Events in an old version                  | JSON, bytes | read    |
// | Before versions       | A queued event in the current version     | JSON, bytes | read    |
// |                       | A carried value in the current version    | JSON, bytes | read    |
// |                       | An old version, in a user's saved record  | JSON, bytes | read    |
// | Before added upgrades | A stuck event, fallbacks and the end      | JSON, bytes | read    |
// | Before fallbacks      | A combination, a queue and carried values | JSON, bytes | read    |
// |                       | A combination that a limit makes overdue  | JSON, bytes | read    |
//
// There's no sample of a row in a store.
import bytes { Bytes }
import codec
import json
import upgrader { Checkpoint, EarlierCheckpoint, Reader, Stored, Upgrades }
import ./amounts { Cents, Dollars, Place, Progress, migrated, no_upgrades, store_amount, upgrades }
import ./kinds { declare_idle }
import ./reads { drain, lines }
import ./restarting { Read }
import ./shop {
  Event, address_upgrades, is_current, is_street, join_address, reader_of, upgrades_named,
}

type InCents = amounts.Event<Cents>

fn from_hex<T: Bytes<bytes.Anywhere> + Owned>(hex: [Str]) -> T? {
  bytes.try_decode<T>(codec.from_hex(hex.join("")) else panic("it's hex"))
}

// A test that calls this is run with each form of a checkpoint from before those had versions.
fn each_earlier<T: Owned + Copy + json.Json + Bytes<bytes.Anywhere>>(
  as_json: Str,
  as_hex: [Str],
) -> Checkpoint<T> {
  earlier = from_hex<EarlierCheckpoint<T>>(as_hex) else panic("it can be read")
  each(json.decode<Checkpoint<T>>(as_json), earlier.into_checkpoint())
}

// Turns the JSON of a checkpoint from before those had versions into what's saved for it now.
fn with_versions(earlier: Str) -> Text {
  earlier
    .replace(`"backlog":`, `"backlog":{"versioned":`)
    .replace(`,"carried":`, `},"carried":{"versioned":`)
    .replace(`,"emitted":`, `},"emitted":`)
}

// Saved now.

test "the saved form of a checkpoint doesn't change" {
  var reader = reader_of([("ann", :street("Elm")), ("ann", :paid(1))], address_upgrades())
  _ = drain(edit reader)
  reader.push(Stored { position: 3, entity: "bob", event: :paid(2) })
  saved = [
    `{"upgrades":["drop pings","split baskets","rewrite cents","combine addresses"],`,
    `"backlog":{"versioned":{"position":3,`,
    `"queue":[{"entity":"bob","sources":[3],"event":{"paid":2},"stage":0}],`,
    `"open":{"ann":[{"stage":3,"parts":[{"street":"Elm"}],"sources":[1],`,
    `"waiting":[{"sources":[2],"event":{"paid":1}}]}]}}},`,
    `"carried":{"versioned":[{},{},{},{}]},"emitted":0}`,
  ]
  expect json.encode(reader.checkpoint()) == saved.join("")
}

test "the saved form of a read that has fallbacks and has ended doesn't change" {
  var read = Read.new()
  read.push([(1, "ann", :payment)])
  read.end()
  saved = [
    `{"upgrades":["combine addresses","combine names"],"backlog":{"versioned":{"position":1,`,
    `"queue":[{"entity":"ann","sources":[1],"event":"payment","stage":0}],"open":{}}},`,
    `"carried":{"versioned":[{},{}]},"emitted":0,"has_ended":true,"unreached":1}`,
  ]
  expect json.encode(read.reader.checkpoint()) == saved.join("")
}

test "the saved forms of a read that's stuck on an old format don't change" {
  var read = Read.new()
  read.push([
    (1, "ann", :street("Elm")),
    (2, "ann", :payment),
    (3, "bob", :voucher),
    (4, "bob", :payment),
  ])
  expect read.lines() == ["stuck bob [3] not_current"]
  read.end()
  as_json = [
    `{"upgrades":["combine addresses","combine names"],"backlog":{"versioned":{"position":4,`,
    `"queue":[{"entity":"bob","sources":[3],"event":"voucher","stage":2},`,
    `{"entity":"bob","sources":[4],"event":"payment","stage":0}],`,
    `"open":{"ann":[{"stage":0,"parts":[{"street":"Elm"}],"sources":[1],`,
    `"waiting":[{"sources":[2],"event":"payment"}]}]}}},"carried":{"versioned":[{},{}]},`,
    `"emitted":0,"has_ended":true,"unreached":1,"is_outdated":true}`,
  ]
  as_hex = [
    "8800008c67d967ba6c41a6b0b4a9c825d60201016251636f6d62696e65206164647265737365734d636f6d6269",
    "6e65206e616d65730001839717674c45dd6243616e6ea104771272e82fea18fc00a102af2e2feac0d392410241",
    "0161c15b7243456c6da2047712e526af2e2fea0243626f62c038ac41030043626f62c0d392410404626060",
  ]
  expect json.encode(read.reader.checkpoint()) == as_json.join("")
  expect codec.hex(bytes.encode(read.reader.checkpoint())) == as_hex.join("")
}

test "a saved read that's stuck on a voucher finishes at once, if vouchers are then dropped" {
  as_json = [
    `{"upgrades":[],"backlog":{"versioned":{"position":1,`,
    `"queue":[{"entity":"ann","sources":[1],"event":"voucher","stage":0}],"open":{}}},`,
    `"carried":{"versioned":[]},"emitted":0,"is_outdated":true}`,
  ].join("")
  as_hex = [
    "8800008c67d967ba6c41a6b0b4a9c825d60201006000e0839717674c45dd60a1047712e526af2e2fea0043616e",
    "6ec038ac41010160",
  ]

  var reader = reader_of([("ann", :voucher)], upgrades_named(""))
  expect lines(edit reader) == ["stuck ann [1] not_current"]
  expect json.encode(reader.checkpoint()) == as_json
  expect codec.hex(bytes.encode(reader.checkpoint())) == as_hex.join("")

  checkpoint =
    each(json.decode<Checkpoint<Event>>(as_json), try from_hex<Checkpoint<Event>>(as_hex))
  expect Reader.resume(upgrades_named("vouchers"), checkpoint).finish() succeeds
}

test "a saved part, waiting event and carried value are read and converted" {
  as_json = [
    `{"upgrades":["carry last","combine orders"],"backlog":{"versioned":{"position":3,"queue":[],`,
    `"open":{"ann":[{"stage":1,"parts":[{"kind":"deposit","money":{"amount":3}}],"sources":[2],`,
    `"waiting":[{"sources":[3],"event":{"kind":"payment","money":{"amount":4}}}]}]}}},`,
    `"carried":{"versioned":[{"ann":{"kind":"payment","money":{"amount":4}}},{}]},"emitted":1}`,
  ]
  as_hex = [
    "8800008c67d967ba6c41a6b0b4a9c825d6020000624a6361727279206c6173744e636f6d62696e65206f726465",
    "727301e0839717674c45dd6243616e6ea104771272e82fea18fc01a102af2e2fea821f28503b81cc3904c0d392",
    "41034102a1021f28503b81cc3903c0149f6003626243616e6e821f28503b81cc3904c0d39260",
  ]
  checkpoint = each(
    json.decode<Checkpoint<InCents>>(as_json.join("")),
    try from_hex<Checkpoint<InCents>>(as_hex),
  )

  var reader = Reader.resume(upgrades<Cents>(), checkpoint)
  store_amount(edit reader, :balance, 500)
  store_amount(edit reader, :refund, 0)
  expect lines(edit reader)
    == ["#1 ann [2, 4] order 800", "#2 ann [3] payment 400", "#3 ann [5] refund 400"]
}

// Saved before checkpoints had versions.

fn lines_from(take checkpoint: Checkpoint<InCents>) -> List<Text> {
  if each(false, true) {
    checkpoint = migrated<Cents, Cents>(checkpoint, each(Place.all))
  }

  var reader = Reader.resume(no_upgrades<Cents>(), checkpoint)
  lines(edit reader)
}

fn earlier_json(amount: Int) -> Text {
  [
    `{"upgrades":[],"backlog":{"position":1,"queue":[{"entity":"ann","sources":[1],`,
    `"event":{"kind":"payment","money":{"amount":AMOUNT}},"stage":0}],"open":{}},`,
    `"carried":[],"emitted":0}`,
  ].join("").replace("AMOUNT", "{amount}")
}

test "an earlier checkpoint that was saved by itself in cents isn't converted again" {
  as_json = earlier_json(300)
  as_hex = [
    "86d967ba6c41a6b0b4a9c825d6006000e0839717674c45dd60a1047712e526af2e2fea0043616e6e821f28503b",
    "81cc39192c01c0d39241010160",
  ]
  expect from_hex<Checkpoint<InCents>>(as_hex) is none

  checkpoint = each(
    json.decode<Checkpoint<InCents>>(as_json),
    json.decode_saved<Checkpoint<InCents>>(as_json),
    json.decode<List<Checkpoint<InCents>>>("[{as_json}]")[0],
    (try from_hex<EarlierCheckpoint<InCents>>(as_hex)).into_checkpoint(),
  )
  expect lines_from(checkpoint) == ["#0 ann [1] payment 300"]
}

test "nor is a value that it carries" {
  as_json = [
    `{"upgrades":["carry last","combine orders"],"backlog":{"position":1,"queue":[],"open":{}},`,
    `"carried":[{"ann":{"kind":"payment","money":{"amount":300}}},{}],"emitted":1}`,
  ]
  as_hex = [
    "86d967ba6c41a6b0b4a9c825d600624a6361727279206c6173744e636f6d62696e65206f726465727301e08397",
    "17674c45dd606001626243616e6e821f28503b81cc39192c01c0d39260",
  ]
  checkpoint = each_earlier<InCents>(as_json.join(""), as_hex)

  var reader = Reader.resume(upgrades<Cents>(), checkpoint)
  store_amount(edit reader, :refund, 0)
  expect lines(edit reader) == ["#1 ann [2] refund 300"]
}

// A user's record, in the two versions that README.md shows.
data Saved { checkpoint: Checkpoint<InCents> }
data SavedV1 { checkpoint: EarlierCheckpoint<InCents> }

Saved is Bytes {
  is_saved = true
  version = 2

  fn upgrade(take old: SavedV1) -> Saved { Saved { checkpoint: old.checkpoint.into_checkpoint() } }
}

SavedV1 is Bytes

test "an earlier checkpoint that was saved in a record in dollars is converted" {
  as_hex = [
    "819b5286d967ba6c41a6b0b4a9c825d6006000e0839717674c45dd60a1047712e526af2e2fea0043616e6e821f",
    "28503b81cc3902c0d39241010160",
  ]
  expect from_hex<Progress<Cents>>(as_hex) is none

  checkpoint = each(
    json.decode<Progress<Cents>>("\{\"checkpoint\":{earlier_json(2)}}").checkpoint,
    (try from_hex<Saved>(as_hex)).checkpoint,
  )
  expect lines_from(checkpoint) == ["#0 ann [1] payment 200"]
}

test "a checkpoint that has versions can't be read as an earlier one" {
  saved = bytes.encode(Reader.new(no_upgrades<Dollars>()).checkpoint())
  expect bytes.try_decode<EarlierCheckpoint<InCents>>(saved) is none
}

// Saved before upgrades could be added.

test "a checkpoint from before upgrades could be added resumes with more, from JSON or from bytes" {
  as_json = [
    `{"upgrades":["split baskets","combine addresses","carry payers"],"backlog":{"position":5,`,
    `"queue":[{"entity":"bob","sources":[4],"event":"voucher","stage":3},`,
    `{"entity":"bob","sources":[5],"event":{"dollars":3},"stage":0}],`,
    `"open":{"ann":[{"stage":1,"parts":[{"street":"Elm"}],"sources":[2],`,
    `"waiting":[{"sources":[3],"event":{"dollars":2}}]}]}},`,
    `"carried":[{},{},{"ann":{"named":"Ann"}}],"emitted":1,"has_ended":true,"unreached":1}`,
  ].join("")
  as_hex = [
    "86d967ba6c41a6b0b4a9c825d601634d73706c6974206261736b65747351636f6d62696e652061646472657373",
    "65734c6361727279207061796572730101839717674c45dd6243616e6ea104771272e82fea18fc01a102af2e2f",
    "eac1318d024103410261c15b7243456c6da2047712e526af2e2fea0343626f62c038ac41040043626f62c1318d",
    "034105056360606243616e6ec1438043416e6e",
  ]
  checkpoint = each_earlier<Event>(as_json, as_hex)

  longer = upgrades_named("baskets addresses payers vouchers cents", addresses: :until_the_end)
  var reader = Reader.resume(longer, checkpoint)
  expect lines(edit reader)
    == ["#1 bob [5] paid(300)", `#2 ann [2] addressed("Elm, ?")`, `#3 ann [3] paid_by(200, "Ann")`]
  expect reader.finish() succeeds
}

// Saved before there were fallbacks.

test "a checkpoint that an earlier version saved is resumed, from JSON or from bytes" {
  as_json = [
    `{"upgrades":["carry x","combine y"],"backlog":{"position":4,`,
    `"queue":[{"entity":"bob","sources":[4],"event":{"paid":3},"stage":0}],`,
    `"open":{"ann":[{"stage":1,"parts":[{"street":"Elm"}],"sources":[1],`,
    `"waiting":[{"sources":[2],"event":{"paid":1}}]}]}},`,
    `"carried":[{"ann":{"paid":1},"bob":{"paid":2}},{}],"emitted":1}`,
  ].join("")
  as_hex = [
    "84ba6c41a6a9c825d662476361727279207849636f6d62696e65207901839717674c45dd6243616e6ea1047712",
    "72e82fea18fc01a102af2e2feac143f9014102410161c15b7243456c6da1047712e526af2e2fea0043626f62c1",
    "43f903410404626443616e6ec143f90143626f62c143f90260",
  ]
  checkpoint = each_earlier<Event>(as_json, as_hex)

  var upgrades = Upgrades<Event>.new(is_current)
  declare_idle(edit upgrades, :carry, "x")
  upgrades.combine("y", is_street, join_address)
  var resumed = Reader.resume(upgrades, checkpoint)
  expect json.encode(resumed.checkpoint()) == with_versions(as_json)
  resumed.push(Stored { position: 5, entity: "ann", event: :town("York") })
  expect lines(edit resumed)
    == ["#1 bob [4] paid(3)", `#2 ann [1, 5] addressed("Elm, York")`, "#3 ann [2] paid(1)"]
}

test "a checkpoint from before there were fallbacks falls back, with no push" {
  as_json = [
    `{"upgrades":["combine addresses","combine names"],"backlog":{"position":9,"queue":[],`,
    `"open":{"ann":[{"stage":0,"parts":[{"street":"Elm"}],"sources":[1],`,
    `"waiting":[{"sources":[2],"event":"payment"}]}]}},"carried":[{},{}],"emitted":1}`,
  ].join("")
  as_hex = [
    "84ba6c41a6a9c825d66251636f6d62696e65206164647265737365734d636f6d62696e65206e616d657301839717",
    "674c45dd6243616e6ea104771272e82fea18fc00a102af2e2feac0d3924102410161c15b7243456c6d6009626060",
  ]

  var plain = Read.new(addresses: :no_fallback, names: :no_fallback)
  plain.push([(1, "ann", :street("Elm")), (2, "ann", :payment), (9, "bob", :payment)])
  expect plain.lines() == ["#0 bob [9] payment"]
  expect json.encode(plain.reader.checkpoint()) == with_versions(as_json)

  checkpoint = each_earlier<Event>(as_json, as_hex)
  var read = Read.new(names: :no_fallback)
  read.reader = Reader.resume(read.upgrades, checkpoint)
  expect read.finish() fails :unread
  expect read.lines() == [`#1 ann [1] addressed("Elm, ?")`, "#2 ann [2] payment"]
  expect read.finish() == []
}
