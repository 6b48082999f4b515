// Answers that may surprise a user, most of them after a read has been resumed with a change.
import upgrader { Join, Reader, Upgrades }
import ./reads { Format, lines, reloaded, report_from, store }
import ./shop {
  Event, is_current, is_street, join_address, remember_currencies, resumed_with, upgrades_named,
  with_currency,
}

const refused_by_strict = `refused("strict", "vouchers aren't taken")`

fn join_city_too(parts: [Event], next: Event) -> Join<Event> {
  join_address(parts, if next is :city(name) { :town(name) } else { next })
}

test "a mended join never sees the events that already wait" {
  var reader = Reader.new(upgrades_named("addresses"))
  store(edit reader, "ann", [:street("Elm"), :city("York")])
  expect lines(edit reader) == []

  var mended = Upgrades<Event>.new(is_current)
  mended.combine("addresses", is_street, join_city_too)
  reader = Reader.resume(mended, reloaded(reader.checkpoint(), each(Format.all)))
  expect lines(edit reader) == []
  expect reader.finish() fails :unfinished([open])
    and (open.upgrade, open.entity, open.sources) == ("addresses", "ann", [1])

  store(edit reader, "ann", [:city("Bath")])
  expect lines(edit reader) == [`#0 ann [1, 3] addressed("Elm, Bath")`, "stuck ann [2] not_current"]
}

test "an added upgrade doesn't get past a refused event" {
  var reader = Reader.new(upgrades_named("strict"))
  store(edit reader, "ann", [:voucher, :paid(5)])
  expect lines(edit reader) == ["stuck ann [1] {refused_by_strict}"]
  report = report_from(edit reader)

  reader = resumed_with(reader, "strict vouchers", each(Format.all))
  expect report_from(edit reader) == report
  expect reader.skip(report) == :voucher
  expect lines(edit reader) == ["#0 ann [2] paid(5)"]
}

test "abandon can lose a combination that would have completed, if its entity is stuck" {
  var reader = Reader.new(upgrades_named("strict addresses"))
  store(edit reader, "ann", [:street("Elm"), :voucher, :town("York")])
  expect lines(edit reader) == ["stuck ann [2] {refused_by_strict}"]
  report = report_from(edit reader)

  reader = each(reader, resumed_with(reader, "strict addresses", each(Format.all)))
  expect reader.abandon("ann") is some(address)
    and (address.upgrade, address.sources) == ("addresses", [1])
  expect report_from(edit reader) == report
  expect reader.skip(report) == :voucher
  expect lines(edit reader) == ["stuck ann [3] not_current"]
}

test "resuming takes an event through the added upgrades only if the read was stuck on it" {
  format = each(Format.all)
  var reader = Reader.new(upgrades_named(""))
  store(edit reader, "ann", [:voucher])

  var unread = resumed_with(reader, "vouchers", format)
  expect unread.finish() fails :unread
  expect lines(edit unread) == []
  expect unread.finish() succeeds

  expect lines(edit reader) == ["stuck ann [1] not_current"]
  expect resumed_with(reader, "vouchers", format).finish() succeeds
}

fn accepts_vouchers(event: Event) -> Bool { is_current(event) or event is :voucher }

test "skip keeps an event that has become current since it was reported" {
  var reader = Reader.new(upgrades_named(""))
  store(edit reader, "ann", [:voucher])
  report = report_from(edit reader)

  checkpoint = reloaded(reader.checkpoint(), each(Format.all))
  reader = Reader.resume(Upgrades<Event>.new(accepts_vouchers), checkpoint)
  expect reader.skip(report) is none
  expect lines(edit reader) == ["#0 ann [1] voucher"]
}

fn rejects_currencies(event: Event) -> Bool { is_current(event) and event is not :currency(_) }

test "an added carry never sees a value that was skipped" {
  var upgrades = Upgrades<Event>.new(rejects_currencies)
  var reader = Reader.new(upgrades)
  store(edit reader, "ann", [:currency("EUR")])
  expect reader.skip(report_from(edit reader)) == :currency("EUR")

  upgrades.carry("currency", remember_currencies, with_currency)
  reader = Reader.resume(upgrades, reloaded(reader.checkpoint(), each(Format.all)))
  store(edit reader, "ann", [:paid(5)])
  expect lines(edit reader) == ["#0 ann [2] paid(5)"]
}

test "an entity may have the name of the key that a checkpoint's versions are under" {
  var reader = Reader.new(upgrades_named("currency addresses"))
  store(edit reader, "versioned", [:currency("EUR"), :street("Elm")])
  expect lines(edit reader) == [`#0 versioned [1] currency("EUR")`]

  reader = resumed_with(reader, "currency addresses", each(Format.all))
  store(edit reader, "versioned", [:paid(5), :town("York")])
  expect lines(edit reader)
    == [`#1 versioned [2, 4] addressed("Elm, York")`, `#2 versioned [3] paid_in(5, "EUR")`]
}
