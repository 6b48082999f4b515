// The history of a small shop's orders, which the other tests share.
import bytes { Bytes }
import json { Json }
import upgrader { Join, Reader, Refusal, Upgrades }
import ./reads { store }

pub type Event =
  | paid_dollars(Int)
  | basket(List<Text>)
  | ping
  | street(Text)
  | town(Text)
  | paid(cents: Int)
  | added(Text)
  | addressed(Text)

pub Event is Json, Bytes

pub fn is_current(event: Event) -> Bool { event is :paid(_) | :added(_) | :addressed(_) }

pub fn to_cents(event: Event) -> Event? {
  :paid_dollars(dollars) = event else return none
  :paid(dollars.checked_mul(100) else fail Refusal { reason: "too many dollars" })
}

pub fn unpack(event: Event) -> List<Event>? {
  :basket(items) = event else return none
  items.map(item => Event.added(item))
}

pub fn is_ping(event: Event) -> Bool { event is :ping }

pub fn is_street(event: Event) -> Bool { event is :street(_) }

// An address used to be stored as a street, and later a town.
pub fn join_address(parts: [Event], next: Event) -> Join<Event> {
  :street(street) = parts[0] else panic("an address starts with its street")
  match next {
    :town("") => fail Refusal { reason: "the town is blank" }
    :town(town) => :complete(:addressed("{street}, {town}"))
    else => :unrelated
  }
}

pub fn address_upgrades() -> Upgrades<Event> {
  var upgrades = shop_upgrades()
  upgrades.combine("addresses", is_street, join_address)
  upgrades
}

pub fn shop_upgrades() -> Upgrades<Event> {
  var upgrades = Upgrades<Event>.new(is_current)
  upgrades.drop("pings", is_ping)
  upgrades.split("baskets", unpack)
  upgrades.rewrite("cents", to_cents)
  upgrades
}

// Gives the events the positions 1, 2, 3 and so on.
pub fn reader_of(
  events: [(Str, Event)],
  upgrades: Upgrades<Event> = shop_upgrades(),
) -> Reader<Event> {
  var reader = Reader.new(upgrades)
  for (entity, event) in events { store(edit reader, entity, [event]) }
  reader
}

// Turns the JSON of a checkpoint from before those had versions into what's saved for it now.
pub fn with_versions(earlier: Str) -> Text {
  earlier
    .replace(`"backlog":`, `"backlog":{"versioned":`)
    .replace(`,"carried":`, `},"carried":{"versioned":`)
    .replace(`,"emitted":`, `},"emitted":`)
}
