// Fallbacks and limits that are added, changed or removed before resuming.
import bytes
import codec
import json
import upgrader { Checkpoint, EarlierCheckpoint, Reader, Stuck }
import ./restarting { Read }
import ./shop { Event, with_versions }

test "a checkpoint from before there were fallbacks falls back, with no push" {
  as_json = [
    `{"upgrades":["combine addresses","combine names"],"backlog":{"position":9,"queue":[],`,
    `"open":{"ann":[{"stage":0,"parts":[{"street":"Elm"}],"sources":[1],`,
    `"waiting":[{"sources":[2],"event":"payment"}]}]}},"carried":[{},{}],"emitted":1}`,
  ].join("")
  as_hex = [
    "84ba6c41a6a9c825d66251636f6d62696e65206164647265737365734d636f6d62696e65206e616d657301839717",
    "674c45dd6243616e6ea104771272e82fea18fc00a102af2e2feac0d3924102410161c15b7243456c6d6009626060",
  ].join("")

  var plain = Read.new(addresses: :no_fallback, names: :no_fallback)
  plain.push([(1, "ann", :street("Elm")), (2, "ann", :payment), (9, "bob", :payment)])
  expect plain.lines() == ["#0 bob [9] payment"]
  expect json.encode(plain.reader.checkpoint()) == with_versions(as_json)

  checkpoint = each(
    json.decode<Checkpoint<Event>>(as_json),
    (try bytes.try_decode<EarlierCheckpoint<Event>>(try codec.from_hex(as_hex))).into_checkpoint(),
  )
  var read = Read.new(names: :no_fallback)
  read.reader = Reader.resume(read.upgrades, checkpoint)
  expect read.finish() fails :unread
  expect read.lines() == [`#1 ann [1] addressed("Elm, ?")`, "#2 ann [2] payment"]
  expect read.finish() == []
}

test "a limit that's added leaves time for the parts that were pushed and not read" {
  var read = Read.new(addresses: :no_fallback, names: :no_fallback)
  read.push([(1, "ann", :street("Elm")), (2, "bob", :street("Oak"))])
  expect read.lines() == []
  read.push([(4, "ann", :town("York")), (9, "cy", :payment)])
  read.mend()
  expect read.lines() == [
    `#0 ann [1, 4] addressed("Elm, York")`,
    `#1 bob [2] addressed("Oak, ?")`,
    "#2 cy [9] payment",
  ]
}

test "a limit that's raised or removed keeps a combination open, even one that was due" {
  var read = Read.new()
  read.push([(1, "ann", :street("Elm")), (2, "bob", :street("Oak")), (9, "bob", :town("Bath"))])
  expect read.next() == `#0 ann [1] addressed("Elm, ?")`
  read.mend(addresses: each(:limit(7), :until_the_end, :no_fallback))
  expect read.lines() == [`#1 bob [2, 9] addressed("Oak, Bath")`]
}

test "what a fallback held up follows it, though it's beyond another's deadline" {
  var read = Read.new(addresses: each(:no_fallback, :limit(100)), names: :no_fallback)
  read.push([(1, "ann", :street("Elm")), (2, "bob", :street("Oak"))])
  has_second_street = each(false, true)
  if has_second_street { read.push([(3, "ann", :street("Ash"))]) }
  read.push([(8, "ann", :payment)])
  expect read.lines() == []
  read.mend()
  expect read.next() == `#0 ann [1] addressed("Elm, ?")`
  if has_second_street { expect read.next() == `#1 ann [3] addressed("Ash, ?")` }
  expect read.lines().map(line => line[3..]) == ["ann [8] payment", `bob [2] addressed("Oak, ?")`]
}

test "nor does it cut short another entity's part that's on its way" {
  var read = Read.new(addresses: :no_fallback, names: :no_fallback)
  read.push([
    (1, "bob", :street("Oak")),
    (2, "ann", :first_name("Ann")),
    (3, "ann", :street("Elm")),
    (5, "ann", :last_name("Lee")),
    (8, "bob", :payment),
    (9, "ann", :town("")),
  ])
  expect read.lines() == [`stuck ann [9] refused("addresses", "the town is blank")`]
  expect read.abandon("ann")?.sources == [3]
  read.mend()
  expect read.lines() == [
    `#0 bob [1] addressed("Oak, ?")`,
    "#1 bob [8] payment",
    `#2 ann [2, 5] named("Ann Lee")`,
    "stuck ann [9] not_current",
  ]
}

test "a limit that's added doesn't get ahead of another entity's event that's stuck" {
  var read = Read.new(addresses: :no_fallback, names: :no_fallback)
  read.push([(1, "ann", :street("Elm")), (9, "bob", :voucher)])
  expect read.lines() == ["stuck bob [9] not_current"]
  read.mend()
  expect read.lines() == ["stuck bob [9] not_current"]
  expect read.skip(Stuck { entity: "bob", sources: [9], cause: :not_current }) == :voucher
  expect read.lines() == [`#0 ann [1] addressed("Elm, ?")`]
}

test "a checkpoint is refused if it counts an event that's on its way as not yet reached" {
  var read = Read.new()
  read.push([(1, "ann", :voucher), (2, "bob", :payment)])
  expect read.lines() == ["stuck ann [1] not_current"]
  saved = json.encode(read.reader.checkpoint())
  expect saved.contains(`"unreached":1`)
  damaged = saved.replace(`"unreached":1`, each(`"unreached":2`, `"unreached":3`))
  expect Reader.resume(read.upgrades, json.decode<Checkpoint<Event>>(damaged)) fails :damaged
}

// Users keep checkpoints from one version of this package to the next.
test "the saved form of a read that has fallbacks and has ended doesn't change" {
  var read = Read.new()
  read.push([(1, "ann", :payment)])
  read.end()
  saved = [
    `{"upgrades":["combine addresses","combine names"],"backlog":{"versioned":{"position":1,`,
    `"queue":[{"entity":"ann","sources":[1],"event":"payment","stage":0}],"open":{}}},`,
    `"carried":{"versioned":[{},{}]},"emitted":0,"has_ended":true,"unreached":1}`,
  ]
  expect json.encode(read.reader.checkpoint()) == saved.join("")
}
