// Reads a shop's old history in its current format, and restarts in the middle.

import json { Json }
import upgrader { Checkpoint, Fallback, Join, Memory, Reader, Refusal, Stored, Upgraded, Upgrades }

// One type holds every format that the shop has ever written.
type Event =
  | opened(currency: Text)
  | item_added(Text)
  | addressed(Text)
  | paid(cents: Int, currency: Text)
  // The rest are no longer written.
  | viewed
  | basket_saved(List<Text>)
  | street_set(Text)
  | town_set(Text)
  | paid_whole(Int)
  | paid_cents(Int)

Event is Json  // A checkpoint holds events, so they have to be saved with it.

fn is_current(event: Event) -> Bool {
  event is :opened(_) | :item_added(_) | :addressed(_) | :paid(_, _)
}

fn shop_upgrades() -> Upgrades<Event> {
  var upgrades = Upgrades<Event>.new(is_current)
  upgrades.drop("views", is_view)
  upgrades.split("baskets", to_items)
  upgrades.combine("addresses", is_street, join_address, Fallback { make: without_town, limit: 5 })
  upgrades.rewrite("cents", to_cents)
  upgrades.carry("currency", remember_opening, with_currency)
  upgrades
}

fn is_view(event: Event) -> Bool { event is :viewed }

fn to_items(event: Event) -> List<Event>? {
  :basket_saved(items) = event else return none
  items.map(item => Event.item_added(item))
}

fn is_street(event: Event) -> Bool { event is :street_set(_) }

fn join_address(parts: [Event], next: Event) -> Join<Event> {
  (:street_set(street), :town_set(town)) = (parts[0], next) else return :unrelated
  :complete(:addressed("{street}, {town}"))
}

// The town has until five positions after its street, or until the stream ends.
fn without_town(parts: [Event]) -> Event {
  :street_set(street) = parts[0] else panic("an address starts with its street")
  :addressed("{street}, ?")
}

fn to_cents(event: Event) -> Event? {
  :paid_whole(amount) = event else return none
  :paid_cents(amount.checked_mul(100) else fail Refusal { reason: "the amount is too large" })
}

fn remember_opening(event: Event) -> Memory {
  if event is :opened(_) { :remember } else { :keep }
}

fn with_currency(earlier: Event?, event: Event) -> Event? {
  :paid_cents(cents) = event else return none
  some(:opened(currency)) = earlier else fail Refusal { reason: "the order was never opened" }
  :paid(cents, currency)
}

// This stands in for an event store, which returns a few events at a time.
fn page_after(position: Int?) -> List<Stored<Event>> {
  history: List<Stored<Event>> = [
    Stored { position: 1, entity: "order-1", event: :opened("EUR") },
    Stored { position: 2, entity: "order-1", event: :street_set("4 Rue Neuve") },
    Stored { position: 3, entity: "order-2", event: :opened("USD") },
    Stored { position: 4, entity: "order-1", event: :paid_whole(12) },
    Stored { position: 5, entity: "order-2", event: :basket_saved(["tea", "jam"]) },
    Stored { position: 6, entity: "order-2", event: :viewed },
    Stored { position: 7, entity: "order-1", event: :town_set("Lille") },
    Stored { position: 8, entity: "order-2", event: :paid_cents(950) },
    Stored { position: 9, entity: "order-2", event: :street_set("9 Elm St") },
    Stored { position: 10, entity: "order-2", event: :paid_cents(120) },
    Stored { position: 20, entity: "order-3", event: :opened("GBP") },
    Stored { position: 21, entity: "order-3", event: :street_set("2 Oak Rd") },
  ]
  history.filter(stored => stored.position > (position else 0)).first_items(3)
}

// Prints events until the store has no more, or up to the one with the number `last`.
fn print_events(edit reader: Reader<Event>, last: Int? = none) {
  loop {
    while reader.next() is some(upgraded) {
      Upgraded { number, entity, sources, event } = upgraded
      Console.print("#{number} {entity} {event} from {sources}")
      if number == last { return }
    }

    page = page_after(reader.position())
    if page.is_empty() { return }
    for stored in page { reader.push(stored) }
  }
}

fn main() {
  var reader = Reader.new(shop_upgrades())
  print_events(edit reader, last: 2)
  saved = json.encode(reader.checkpoint())

  Console.print("-- restarting, with half a basket and half an address in the checkpoint")
  var resumed = Reader.resume(shop_upgrades(), json.decode<Checkpoint<Event>>(saved))
  print_events(edit resumed)
  resumed.finish() catch incomplete { Console.print("-- {incomplete}") }

  Console.print("-- ending the stream, since no more will be stored")
  resumed.end()
  print_events(edit resumed)
  resumed.finish()
}
