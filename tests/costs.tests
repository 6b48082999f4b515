// Checks that what a reader holds doesn't grow faster than the stream.
import json
import random
import sim
import upgrader { Join, Reader, Stored, Unfinished, Upgraded, Upgrades }
import ./generated {
  Recipe, Rule, Rules, always_current, busy_history, busy_rules, restarted, stored_at, upgrades_of,
}
import ./kinds { never_joins }
import ./reads { drain }
import ./shop

type Event =
  | begin
  | row
  | commit
  | batch(rows: Int)
  | entry
  | street
  | header
  | footer
  | invoice(lines: Int)

fn is_entry(event: Event) -> Bool { event is :entry }
fn is_begin(event: Event) -> Bool { event is :begin }

fn join_rows(parts: [Event], next: Event) -> Join<Event> {
  if next is :commit { :complete(:batch(parts.size - 1)) } else { :part }
}

fn to_entries(event: Event) -> List<Event>? {
  :batch(rows) = event else return none
  List.filled(rows, Event.entry)
}

test "a transaction that's gathered and split again takes memory in proportion to its rows" {
  rows = 2_000
  var upgrades = Upgrades<Event>.new(is_entry)
  upgrades.combine("transactions", is_begin, join_rows)
  upgrades.split("entries", to_entries)
  var reader = Reader.new(upgrades)
  reader.push(Stored { position: 0, entity: "ann", event: :begin })
  for position in 1..=rows { reader.push(Stored { position, entity: "ann", event: :row }) }
  expect reader.next() is none

  reader.push(Stored { position: rows + 1, entity: "ann", event: :commit })
  expect sim.bytes_allocated(() => { _ = reader.next() }) < 1_000 * rows

  // Each entry still names every stored event of the transaction.
  expect reader.next()?.sources == List.filled_by(rows + 2, position => position)
}

fn is_street(event: Event) -> Bool { event is :street }

test "reporting the pieces that wait behind a combination takes memory in proportion to them" {
  rows = 2_000
  var upgrades = Upgrades<Event>.new(is_entry)
  upgrades.combine("batches", is_begin, join_rows)
  upgrades.split("rows", to_entries)
  upgrades.combine("addresses", is_street, never_joins<Event>)
  var reader = Reader.new(upgrades)
  for at, event in [Event.street, :begin] + List.filled(rows, Event.row) + [Event.commit] {
    reader.push(Stored { position: at + 1, entity: "ann", event })
  }

  expect reader.next() is none

  var reports = List<Unfinished<Event>>()
  bytes = sim.bytes_allocated(() => {
    reader.finish() catch incomplete {
      if incomplete is :unfinished(all) { reports = copy all }
    }

    reports.push(reader.abandon("ann") else panic("it's open"))
  })

  expect bytes < 1_000 * rows
  expect reports is [listed, abandoned] and listed == abandoned
  expect reports[0].sources == [1] and reports[0].waiting.size == rows
  sources = List.filled_by(rows + 2, at => at + 2)
  expect reports[0].waiting.all(each => each.event is :entry and each.sources[..] == sources)
}

fn is_invoice(event: Event) -> Bool { event is :invoice(_) }
fn is_header(event: Event) -> Bool { event is :header }

fn to_document(event: Event) -> List<Event>? {
  [Event.header] + (try to_entries(event)) + [:footer]
}

fn join_lines(parts: [Event], next: Event) -> Join<Event> {
  if next is :footer { :complete(:invoice(parts.size - 1)) } else { :part }
}

// Time can't be tested here, but merging two lists of sources allocates.
test "gathering a batch's pieces again takes work in proportion to them" {
  rows = 2_000
  var upgrades = Upgrades<Event>.new(is_invoice)
  upgrades.combine("batches", is_begin, join_rows)
  upgrades.split("documents", to_document)
  upgrades.combine("invoices", is_header, join_lines)
  var reader = Reader.new(upgrades)
  for at, event in [Event.begin] + List.filled(rows, Event.row) + [Event.commit] {
    reader.push(Stored { position: at + 1, entity: "ann", event })
  }

  var invoice: Upgraded<Event>? = none
  expect sim.bytes_allocated(() => { invoice = reader.next() }) < 1_000 * rows
  sources = List.filled_by(rows + 2, at => at + 1)
  expect invoice == Upgraded<Event> { number: 0, entity: "ann", sources, event: :invoice(rows) }
  expect reader.finish() succeeds
}

// Returns the bytes that it takes to combine some rows, split the result into 63 pieces, put those
// through the rules, hold them all behind a combination, and make each call that hands them over.
fn bytes_to_hold_pieces(rules: [Rule], rows: Int, has_event_before: Bool) -> Int {
  recipe = Recipe { first: :a, middle: :b, last: :c, is_last_a_part: true, into: :a }
  gather = Rule { action: :combine(recipe), is_picky: false }
  scatter = List.filled(5, Rule { action: :split(:a, [:a, :a, :b]), is_picky: false })
  var upgrades = upgrades_of([gather] + scatter + rules, always_current)
  upgrades.combine("last", always_current, never_joins<generated.Event>)

  var reader = Reader.new(upgrades)
  if has_event_before { reader.push(stored_at(0, :ann, :b)) }
  reader.push(stored_at(1, :ann, :a))
  for position in 2..rows + 2 { reader.push(stored_at(position, :ann, :b)) }
  expect reader.next() is none

  reader.push(stored_at(rows + 2, :ann, :c))
  sim.bytes_allocated(() => {
    expect reader.next() is none
    reader = Reader.resume(upgrades, reader.checkpoint())
    reader.finish() catch incomplete { expect incomplete == :unfinished(reader.unfinished()) }
    _ = reader.abandon("ann")
  })
}

// Refusals are left out, since each Stuck has its own sources. So has each open combination's
// report, and what a combine makes of the pieces and the event before them.
test "the pieces of an event share its sources, whatever upgrades and calls they meet" (
  drawn: Rules,
  has_event_before: Bool,
) {
  rules = drawn.map(rule => Rule { ..rule, is_picky: false })

  // Both batches are longer than any limit, so the same fallbacks are made in each.
  rows = 500
  bytes = bytes_to_hold_pieces(rules, 2 * rows, has_event_before)
    - bytes_to_hold_pieces(rules, rows, has_event_before)
  lists = 10 + 6 * rules.count(rule => rule.action is :combine(_))
  expect bytes < lists * rows * 8
}

test "a checkpoint is cheap again once a long wait is over" {
  var reader = Reader.new(shop.address_upgrades())
  reader.push(Stored { position: 0, entity: "ann", event: :street("Elm") })
  for position in 1..=10_000 {
    reader.push(Stored { position, entity: "ann", event: :paid(1) })
  }

  reader.push(Stored { position: 10_001, entity: "ann", event: :town("York") })
  expect drain(edit reader).size == 10_001

  expect sim.bytes_allocated(() => { _ = json.encode(reader.checkpoint()) }) < 5_000
}

test "a checkpoint is cheap again once many combinations have been abandoned" {
  var reader = Reader.new(shop.address_upgrades())
  for position in 0..10_000 {
    reader.push(Stored { position, entity: "{position}", event: :street("Elm") })
    expect reader.next() is none
  }

  for entity in 0..10_000 { expect reader.abandon("{entity}") is not none }
  expect sim.bytes_allocated(() => { _ = json.encode(reader.checkpoint()) }) < 5_000
}

test "a checkpoint is cheap again if the read kept resuming from unsaved ones as it caught up" {
  var reader = Reader.new(shop.address_upgrades())
  for position in 0..2_000 {
    reader.push(Stored { position, entity: "{position}", event: :street("Elm") })
  }

  expect reader.next() is none
  for entity in 0..2_000 {
    reader.push(Stored { position: 2_000 + entity, entity: "{entity}", event: :town("York") })
  }

  while reader.next() is some(each) {
    if each.number % 10 != 0 { continue }
    checkpoint = reader.checkpoint()
    reader = Reader.resume(shop.address_upgrades(), checkpoint)
  }

  expect sim.bytes_allocated(() => { _ = json.encode(reader.checkpoint()) }) < 5_000
}

fn checkpoint_bytes(reader: Reader<generated.Event>) -> Int {
  sim.bytes_allocated(() => { _ = json.encode(reader.checkpoint()) })
}

test "a checkpoint costs about what it would after a restart, whatever the reader once held" (
  seed: u64,
) {
  var rng = random.new(seed)
  rules = busy_rules(edit rng, has_fallbacks: each(false, true))
    .map(rule => Rule { ..rule, is_picky: false })
  var reader = Reader.new(upgrades_of(rules, always_current))

  // Many entities all store the same events, so they fill the reader and empty it together.
  entities = 500
  for (_, kind) in busy_history(edit rng).first_items(6) {
    is_lagging = rng.below(2) == 0
    for entity in 0..entities {
      stored = stored_at((reader.position() else 0) + 1, :ann, kind)
      reader.push(Stored { ..stored, entity: "{entity}" })
      while not is_lagging and reader.next() is not none {}
    }

    while reader.next() is not none {}
    fresh = restarted(reader, rules, true, always_current)
    expect checkpoint_bytes(reader) < 8 * checkpoint_bytes(fresh)
  }
}
