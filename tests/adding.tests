// Upgrades that are added to the end of the list before resuming.
import json
import upgrader { Checkpoint, Reader, StreamEnded }
import ./reads { Format, lines, reloaded, report_from, store }
import ./shop { Event, reader_of, resumed_with, upgrades_named }

fn reader_for(entity: Str, events: [Event], words: Str = "baskets addresses") -> Reader<Event> {
  reader_of(events.map(event => (entity, event)), upgrades_named(words))
}

test "a read goes on with an added upgrade, and its checkpoints then belong to the longer list" {
  format = each(Format.all)
  var reader = reader_for("ann", [:dollars(2)])
  expect lines(edit reader) == ["#0 ann [1] dollars(2)"]

  reader = resumed_with(reader, "baskets addresses cents", format)
  expect reader.position() == 1
  store(edit reader, "ann", [:dollars(3)])
  expect lines(edit reader) == ["#1 ann [2] paid(300)"]
  expect reader.finish() succeeds

  expect resumed_with(reader, "baskets addresses cents", format) succeeds
  expect resumed_with(reader, "baskets addresses", format) fails :other_upgrades(saved, declared)
    and saved == ["split baskets", "combine addresses", "rewrite cents"]
    and declared == ["split baskets", "combine addresses"]
}

test "a combination stays open, and the events behind it meet the added upgrade" {
  var reader = reader_for("ann", [:street("Elm"), :dollars(2)])
  expect lines(edit reader) == []

  reader = resumed_with(reader, "baskets addresses cents", each(Format.all))
  expect reader.finish() fails :unfinished([open])
    and (open.upgrade, open.entity, open.sources) == ("addresses", "ann", [1])
  store(edit reader, "ann", [:town("York")])
  expect lines(edit reader) == [`#0 ann [1, 3] addressed("Elm, York")`, "#1 ann [2] paid(200)"]
}

test "the remaining pieces of a split meet the added upgrades in order" {
  var reader = reader_for("bob", [:basket(["tea", "jam"])])
  expect reader.next() is some(first) and first.number == 0 and first.event == :added("tea")

  reader = resumed_with(reader, "baskets addresses honey capitals", each(Format.all))
  expect lines(edit reader) == [`#1 bob [1] added("HONEY")`]
}

test "an event that's stuck in an old format meets the added upgrade" {
  format = each(Format.all)
  var reader = reader_for("ann", [:dollars(2), :voucher, :dollars(3)])
  expect lines(edit reader) == ["#0 ann [1] dollars(2)", "stuck ann [2] not_current"]

  var dropping = resumed_with(reader, "baskets addresses vouchers", format)
  expect lines(edit dropping) == ["#1 ann [3] dollars(3)"]
  expect dropping.finish() succeeds

  var still_stuck = resumed_with(reader, "baskets addresses cents", format)
  expect lines(edit still_stuck) == ["stuck ann [2] not_current"]
}

test "carried values and the end of the stream are kept" {
  var reader = Reader.new(upgrades_named("baskets addresses payers", addresses: :until_the_end))
  store(edit reader, "ann", [:named("Ann"), :street("Elm"), :dollars(2)])
  expect lines(edit reader) == [`#0 ann [1] named("Ann")`]
  reader.end()

  longer = upgrades_named("baskets addresses payers cents", addresses: :until_the_end)
  reader = Reader.resume(longer, reloaded(reader.checkpoint(), each(Format.all)))
  expect store(edit reader, "ann", [:town("York")]) fails StreamEnded { position: 4 }
  expect lines(edit reader) == [`#1 ann [2] addressed("Elm, ?")`, `#2 ann [3] paid_by(200, "Ann")`]
}

test "an added combine joins events that were pushed and not read" {
  var reader = reader_for("ann", [:first_name("Ann"), :last_name("Lee")])
  reader = resumed_with(reader, "baskets addresses names", each(Format.all))
  expect lines(edit reader) == [`#0 ann [1, 2] named("Ann Lee")`]
}

test "a list that doesn't begin with the checkpoint's upgrades is refused, with both lists" {
  var reader = reader_for("ann", [:dollars(2)])
  expect lines(edit reader) == ["#0 ann [1] dollars(2)"]
  (words, labels) = each(
    ("cents baskets addresses", "rewrite cents, split baskets, combine addresses"),
    ("baskets cents addresses", "split baskets, rewrite cents, combine addresses"),
    ("addresses baskets cents", "combine addresses, split baskets, rewrite cents"),
    ("baskets", "split baskets"),
    ("baskets! addresses cents", "rewrite baskets, combine addresses, rewrite cents"),
  )
  expect resumed_with(reader, words, each(Format.all)) fails :other_upgrades(saved, declared)
    and saved == ["split baskets", "combine addresses"]
    and declared.join(", ") == labels
}

test "an event that's past more upgrades than its checkpoint names is damage, whatever is added" {
  saved = json.encode(reader_for("ann", [:dollars(2)]).checkpoint())
  altered = json.decode<Checkpoint<Event>>(saved.replace(`"stage":0`, `"stage":3`))
  checkpoint = reloaded(altered, each(Format.all))
  words = each("baskets addresses", "baskets addresses cents")
  expect Reader.resume(upgrades_named(words), checkpoint) fails :damaged
  expect Reader.resume(upgrades_named("baskets cents"), checkpoint) fails :other_upgrades(_, _)
}

test "a read that's stuck with the added upgrades too answers as if it had had them all along" {
  var steady = reader_for("ann", [:voucher], "baskets addresses cents")
  report = report_from(edit steady)
  var shorter = reader_for("ann", [:voucher])
  expect report_from(edit shorter) == report

  var reader = each(steady, resumed_with(shorter, "baskets addresses cents", each(Format.all)))
  expect reader.abandon("bob") fails :unread
  expect reader.abandon("ann") is none
  if each(false, true) { expect report_from(edit reader) == report }
  expect reader.skip(report) == :voucher
}

test "an added carry or combine is refused once an event has come out" {
  var reader = reader_for("ann", [:named("Ann")], "")
  expect lines(edit reader) == [`#0 ann [1] named("Ann")`]

  format = each(Format.all)
  expect resumed_with(reader, "cents", format) succeeds
  (words, first) = each(("payers", "payers"), ("cents payers names", "payers"), ("names", "names"))
  expect resumed_with(reader, words, format) fails :missed_events(upgrade) and upgrade == first
}

test "a checkpoint that's damaged or for other upgrades says so, even if a carry is added" {
  var reader = reader_for("ann", [:named("Ann")], "baskets")
  _ = lines(edit reader)
  saved = json.encode(reader.checkpoint()).replace(`"position":1,`, "")
  damaged = reloaded(json.decode<Checkpoint<Event>>(saved), each(Format.all))

  added = each("payers", "cents payers names", "names", "cents")
  expect Reader.resume(upgrades_named("baskets {added}"), damaged) fails :damaged
  expect resumed_with(reader, "{added} baskets", :json) fails :other_upgrades(_, _)
}

test "an added carry is accepted if all that has gone was dropped or abandoned" {
  var reader = reader_for("ann", [:voucher, :street("Elm")], "vouchers addresses")
  expect lines(edit reader) == []
  expect reader.abandon("ann") is not none
  expect resumed_with(reader, "vouchers addresses payers", each(Format.all)) succeeds
}

test "an added combine never sees a first part that was skipped" {
  var reader = reader_for("ann", [:first_name("Ann"), :last_name("Lee")], "")
  expect reader.skip(report_from(edit reader)) == :first_name("Ann")

  reader = resumed_with(reader, "names", each(Format.all))
  expect lines(edit reader) == ["stuck ann [2] not_current"]
}

test "an added carry is accepted if all that has gone was skipped" {
  var reader = reader_for("ann", [:voucher], "")
  expect reader.skip(report_from(edit reader)) == :voucher
  store(edit reader, "ann", [:named("Ann"), :dollars(10)])

  reader = resumed_with(reader, "payers", each(Format.all))
  store(edit reader, "ann", [:dollars(20)])
  expect lines(edit reader) == [
    `#0 ann [2] named("Ann")`,
    `#1 ann [3] dollars_from(10, "Ann")`,
    `#2 ann [4] dollars_from(20, "Ann")`,
  ]
  expect reader.finish() succeeds
}
