import bytes { Bytes }
import json { Json }
import upgrader { Cause, Memory, Reader, Refusal, Stuck, Upgrades }
import ./kinds { declare_idle, never_joins }
import ./reads { drain, reloaded, store }

// A deposit used to be in the currency that its account was opened with.
type Event = opened(Text) | closed | old_deposit(Int) | deposit(Int, currency: Text) | balance(Int)

Event is Json, Bytes

fn is_current(event: Event) -> Bool { event is not :old_deposit(_) }

fn while_open(event: Event) -> Memory {
  match event {
    :opened(_) => :remember
    :closed => :forget
    else => :keep
  }
}

fn with_currency(earlier: Event?, event: Event) -> Event? {
  :old_deposit(amount) = event else return none
  some(:opened(currency)) = earlier else fail Refusal { reason: "the account isn't open" }
  :deposit(amount, currency)
}

fn currencies() -> Upgrades<Event> {
  var upgrades = Upgrades<Event>.new(is_current)
  upgrades.carry("currency", while_open, with_currency)
  upgrades
}

// Pushes the events, and returns those that come out.
fn feed(edit reader: Reader<Event>, events: [(Str, Event)]) -> List<Event> {
  var upgraded = List<Event>()
  for (entity, event) in events {
    store(edit reader, entity, [event])
    upgraded += drain(edit reader).map(each => each.event)
  }

  upgraded
}

test "each entity carries its own latest value" {
  var reader = Reader.new(currencies())
  _ = feed(edit reader, [("ann", :opened("GBP")), ("bob", :opened("JPY"))])
  expect feed(edit reader, [("ann", :old_deposit(1)), ("bob", :old_deposit(2))])
    == [:deposit(1, "GBP"), :deposit(2, "JPY")]
  _ = feed(edit reader, [("ann", :opened("EUR"))])
  expect feed(edit reader, [("ann", :old_deposit(3)), ("bob", :old_deposit(4))])
    == [:deposit(3, "EUR"), :deposit(4, "JPY")]
}

test "nothing is carried from another entity, or once it's forgotten" {
  var reader = Reader.new(currencies())
  _ = feed(edit reader, [("ann", :opened("GBP")), ("bob", :opened("JPY")), ("ann", :closed)])
  expect feed(edit reader, [(each("ann", "cy"), :old_deposit(1))]) fails Stuck {
    cause: :refused("currency", "the account isn't open"),
    ..,
  }
}

test "a carried value survives a checkpoint" {
  var reader = Reader.new(currencies())
  _ = feed(edit reader, [("ann", :opened("GBP"))])
  var resumed = Reader.resume(currencies(), reloaded(reader.checkpoint()))
  expect feed(edit resumed, [("ann", :old_deposit(1))]) == [:deposit(1, "GBP")]
}

test "a checkpoint is refused if a carried value has moved to an upgrade of another kind" {
  var upgrades = Upgrades<Event>.new(is_current)
  declare_idle(edit upgrades, each(:rewrite, :split, :drop, :combine), "other")
  upgrades.carry("currency", while_open, with_currency)
  var reader = Reader.new(upgrades)
  _ = feed(edit reader, [("ann", :opened("GBP"))])
  saved = json.encode(reader.checkpoint())
  moved = saved.replace(`[{},{"ann":{"opened":"GBP"}}]`, `[{"ann":{"opened":"GBP"}},{}]`)
  expect Reader<Event>.resume(upgrades, json.decode(saved)) succeeds
  expect Reader<Event>.resume(upgrades, json.decode(moved)) fails :damaged
}

fn balances(event: Event) -> Memory {
  if event is :balance(_) { :remember } else { :keep }
}

fn to_balance(earlier: Event?, event: Event) -> Event? {
  :deposit(amount, _) = event else return none
  :balance(if earlier is some(:balance(before)) { before + amount } else { amount })
}

test "a running total can be carried, apart from what another upgrade carries" {
  var upgrades = currencies()
  upgrades.carry("balance", balances, to_balance)
  var reader = Reader.new(upgrades)
  _ = feed(edit reader, [("ann", :opened("GBP"))])
  expect feed(edit reader, [("ann", :old_deposit(1)), ("ann", :old_deposit(2))])
    == [:balance(1), :balance(3)]
}

fn is_closed(event: Event) -> Bool { event is :closed }

test "abandoning a combination leaves every entity's carried value alone" {
  var upgrades = Upgrades<Event>.new(is_current)
  upgrades.combine("closures", is_closed, never_joins<Event>)
  upgrades.carry("currency", while_open, with_currency)
  var reader = Reader.new(upgrades)
  _ = feed(edit reader, [("ann", :opened("GBP")), ("bob", :opened("JPY")), ("ann", :closed)])
  expect reader.abandon("ann")?.parts == [:closed]
  expect feed(edit reader, [("ann", :old_deposit(1)), ("bob", :old_deposit(2))])
    == [:deposit(1, "GBP"), :deposit(2, "JPY")]
}

fn is_withdrawal(event: Event) -> Bool {
  if event is :old_deposit(0) { fail Refusal { reason: "nothing was paid in" } }
  event is :old_deposit(amount) and amount < 0
}

test "skipping an event leaves every entity's carried value alone" {
  var upgrades = Upgrades<Event>.new(is_current)
  upgrades.drop("withdrawals", is_withdrawal)
  upgrades.carry("currency", while_open, with_currency)
  var reader = Reader.new(upgrades)
  _ = feed(edit reader, [("ann", :opened("GBP")), ("bob", :opened("JPY"))])
  cause = Cause.refused("withdrawals", "nothing was paid in")
  expect feed(edit reader, [("ann", :old_deposit(0))]) fails Stuck { .. }
  expect reader.skip(Stuck { entity: "ann", sources: [3], cause }) == :old_deposit(0)
  expect feed(edit reader, [("ann", :old_deposit(1)), ("bob", :old_deposit(2))])
    == [:deposit(1, "GBP"), :deposit(2, "JPY")]
}
