// Upgrades that are added to the end of the list before resuming.
import upgrader { Reader, StreamEnded }
import ./growing { Event, lines, resumed_with, store, upgrades }
import ./shop { Format, report_from }

fn reader_of(entity: Str, events: [Event], words: Str = "baskets addresses") -> Reader<Event> {
  var reader = Reader.new(upgrades(words))
  store(edit reader, entity, events)
  reader
}

test "a read goes on with an added upgrade, and its checkpoints then belong to the longer list" {
  format = each(Format.all)
  var reader = reader_of("ann", [:dollars(2)])
  expect lines(edit reader) == ["#0 ann [1] dollars(2)"]

  reader = resumed_with(reader, "baskets addresses cents", format)
  expect reader.position() == 1
  store(edit reader, "ann", [:dollars(3)])
  expect lines(edit reader) == ["#1 ann [2] cents(300)"]
  expect reader.finish() succeeds

  expect resumed_with(reader, "baskets addresses cents", format) succeeds
  expect resumed_with(reader, "baskets addresses", format) fails :other_upgrades(saved, declared)
    and saved == ["split baskets", "combine addresses", "rewrite cents"]
    and declared == ["split baskets", "combine addresses"]
}

test "a combination stays open, and the events behind it meet the added upgrade" {
  var reader = reader_of("ann", [:street("Elm"), :dollars(2)])
  expect lines(edit reader) == []

  reader = resumed_with(reader, "baskets addresses cents", each(Format.all))
  expect reader.finish() fails :unfinished([open])
    and (open.upgrade, open.entity, open.sources) == ("addresses", "ann", [1])
  store(edit reader, "ann", [:town("York")])
  expect lines(edit reader) == [`#0 ann [1, 3] addressed("Elm, York")`, "#1 ann [2] cents(200)"]
}

test "the remaining pieces of a split meet the added upgrades in order" {
  var reader = reader_of("bob", [:basket(["tea", "jam"])])
  expect reader.next() is some(first) and first.number == 0 and first.event == :item("tea")

  reader = resumed_with(reader, "baskets addresses honey capitals", each(Format.all))
  expect lines(edit reader) == [`#1 bob [1] item("HONEY")`]
}

test "an event that's stuck in an old format meets the added upgrade" {
  format = each(Format.all)
  var reader = reader_of("ann", [:dollars(2), :voucher, :dollars(3)])
  expect lines(edit reader) == ["#0 ann [1] dollars(2)", "stuck ann [2] not_current"]

  var dropping = resumed_with(reader, "baskets addresses vouchers", format)
  expect lines(edit dropping) == ["#1 ann [3] dollars(3)"]
  expect dropping.finish() succeeds

  var still_stuck = resumed_with(reader, "baskets addresses cents", format)
  expect lines(edit still_stuck) == ["stuck ann [2] not_current"]
}

test "carried values and the end of the stream are kept" {
  events: List<Event> = [:named("Ann"), :street("Elm"), :dollars(2)]
  var reader = reader_of("ann", events, "baskets addresses? payers")
  expect lines(edit reader) == [`#0 ann [1] named("Ann")`]
  reader.end()

  reader = resumed_with(reader, "baskets addresses? payers cents", each(Format.all))
  expect store(edit reader, "ann", [:town("York")]) fails StreamEnded { position: 4 }
  expect lines(edit reader)
    == [`#1 ann [2] addressed("Elm, ?")`, `#2 ann [3] cents_from(200, "Ann")`]
}

test "an added combine joins events that were pushed and not read" {
  var reader = reader_of("ann", [:first_name("Ann"), :last_name("Lee")])
  reader = resumed_with(reader, "baskets addresses names", each(Format.all))
  expect lines(edit reader) == [`#0 ann [1, 2] named("Ann Lee")`]
}

test "a list that doesn't begin with the checkpoint's upgrades is refused, with both lists" {
  var reader = reader_of("ann", [:dollars(2)])
  expect lines(edit reader) == ["#0 ann [1] dollars(2)"]
  (words, labels) = each(
    ("cents baskets addresses", "rewrite cents, split baskets, combine addresses"),
    ("baskets cents addresses", "split baskets, rewrite cents, combine addresses"),
    ("addresses baskets cents", "combine addresses, split baskets, rewrite cents"),
    ("baskets", "split baskets"),
    ("baskets! addresses cents", "rewrite baskets, combine addresses, rewrite cents"),
  )
  expect resumed_with(reader, words, each(Format.all)) fails :other_upgrades(saved, declared)
    and saved == ["split baskets", "combine addresses"]
    and declared.join(", ") == labels
}

test "an added carry knows nothing of the events that have come out" {
  var reader = reader_of("ann", [:named("Ann"), :dollars(2), :named("Lee"), :dollars(3)])
  expect reader.next()?.event == :named("Ann")

  reader = resumed_with(reader, "baskets addresses payers", each(Format.all))
  expect lines(edit reader)
    == ["#1 ann [2] dollars(2)", `#2 ann [3] named("Lee")`, `#3 ann [4] dollars_from(3, "Lee")`]
}

test "an event that was stuck is unread until it has been through the added upgrades" {
  var reader = reader_of("ann", [:voucher])
  report = report_from(edit reader)

  reader = resumed_with(reader, "baskets addresses cents", each(Format.all))
  expect reader.abandon("ann") fails :unread
  if each(false, true) {
    expect report_from(edit reader) == report
    expect reader.abandon("ann") is none
  }

  expect reader.skip(report) == :voucher
}
