// Fallbacks and limits that are added, changed or removed before resuming.
import json
import upgrader { Checkpoint, Reader, Stuck }
import ./restarting { Read }
import ./shop { Event }

test "a limit that's added leaves time for the parts that were pushed and not read" {
  var read = Read.new(addresses: :no_fallback, names: :no_fallback)
  read.push([(1, "ann", :street("Elm")), (2, "bob", :street("Oak"))])
  expect read.lines() == []
  read.push([(4, "ann", :town("York")), (9, "cy", :payment)])
  read.change_fallbacks()
  expect read.lines() == [
    `#0 ann [1, 4] addressed("Elm, York")`,
    `#1 bob [2] addressed("Oak, ?")`,
    "#2 cy [9] payment",
  ]
}

test "a limit that's raised or removed keeps a combination open, even one that was due" {
  var read = Read.new()
  read.push([(1, "ann", :street("Elm")), (2, "bob", :street("Oak")), (9, "bob", :town("Bath"))])
  expect read.next() == `#0 ann [1] addressed("Elm, ?")`
  read.change_fallbacks(addresses: each(:limit(7), :until_the_end, :no_fallback))
  expect read.lines() == [`#1 bob [2, 9] addressed("Oak, Bath")`]
}

test "what a fallback held up follows it, though it's beyond another's deadline" {
  var read = Read.new(addresses: each(:no_fallback, :limit(100)), names: :no_fallback)
  read.push([(1, "ann", :street("Elm")), (2, "bob", :street("Oak"))])
  has_second_street = each(false, true)
  if has_second_street { read.push([(3, "ann", :street("Ash"))]) }
  read.push([(8, "ann", :payment)])
  expect read.lines() == []
  read.change_fallbacks()
  expect read.next() == `#0 ann [1] addressed("Elm, ?")`
  if has_second_street { expect read.next() == `#1 ann [3] addressed("Ash, ?")` }
  expect read.lines().map(line => line[3..]) == ["ann [8] payment", `bob [2] addressed("Oak, ?")`]
}

test "nor does it cut short another entity's part that's on its way" {
  var read = Read.new(addresses: :no_fallback, names: :no_fallback)
  read.push([
    (1, "bob", :street("Oak")),
    (2, "ann", :first_name("Ann")),
    (3, "ann", :street("Elm")),
    (5, "ann", :last_name("Lee")),
    (8, "bob", :payment),
    (9, "ann", :town("")),
  ])
  expect read.lines() == [`stuck ann [9] refused("addresses", "the town is blank")`]
  expect read.abandon("ann")?.sources == [3]
  read.change_fallbacks()
  expect read.lines() == [
    `#0 bob [1] addressed("Oak, ?")`,
    "#1 bob [8] payment",
    `#2 ann [2, 5] named("Ann Lee")`,
    "stuck ann [9] not_current",
  ]
}

test "a limit that's added doesn't get ahead of another entity's event that's stuck" {
  var read = Read.new(addresses: :no_fallback, names: :no_fallback)
  read.push([(1, "ann", :street("Elm")), (9, "bob", :voucher)])
  expect read.lines() == ["stuck bob [9] not_current"]
  read.change_fallbacks()
  expect read.lines() == ["stuck bob [9] not_current"]
  expect read.skip(Stuck { entity: "bob", sources: [9], cause: :not_current }) == :voucher
  expect read.lines() == [`#0 ann [1] addressed("Elm, ?")`]
}

test "a checkpoint is refused if it counts an event that's on its way as not yet reached" {
  var read = Read.new()
  read.push([(1, "ann", :voucher), (2, "bob", :payment)])
  expect read.lines() == ["stuck ann [1] not_current"]
  saved = json.encode(read.reader.checkpoint())
  expect saved.contains(`"unreached":1`)
  damaged = saved.replace(`"unreached":1`, each(`"unreached":2`, `"unreached":3`))
  expect Reader.resume(read.upgrades, json.decode<Checkpoint<Event>>(damaged)) fails :damaged
}
