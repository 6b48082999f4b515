// The history of a small shop's orders, which the other tests share.
import bytes { Bytes }
import json { Json }
import upgrader { Checkpoint, Join, Reader, Refusal, Stored, Stuck, Upgraded, Upgrades }

pub type Event =
  | paid_dollars(Int)
  | basket(List<Text>)
  | ping
  | street(Text)
  | town(Text)
  | paid(cents: Int)
  | added(Text)
  | addressed(Text)

pub Event is Json, Bytes

pub fn is_current(event: Event) -> Bool { event is :paid(_) | :added(_) | :addressed(_) }

pub fn to_cents(event: Event) -> Event? {
  :paid_dollars(dollars) = event else return none
  :paid(dollars.checked_mul(100) else fail Refusal { reason: "too many dollars" })
}

pub fn unpack(event: Event) -> List<Event>? {
  :basket(items) = event else return none
  items.map(item => Event.added(item))
}

pub fn is_ping(event: Event) -> Bool { event is :ping }

pub fn is_street(event: Event) -> Bool { event is :street(_) }

// An address used to be stored as a street, and later a town.
pub fn join_address(parts: [Event], next: Event) -> Join<Event> {
  :street(street) = parts[0] else panic("an address starts with its street")
  match next {
    :town("") => fail Refusal { reason: "the town is blank" }
    :town(town) => :complete(:addressed("{street}, {town}"))
    else => :unrelated
  }
}

pub fn address_upgrades() -> Upgrades<Event> {
  var upgrades = shop_upgrades()
  upgrades.combine("addresses", is_street, join_address)
  upgrades
}

pub fn shop_upgrades() -> Upgrades<Event> {
  var upgrades = Upgrades<Event>.new(is_current)
  upgrades.drop("pings", is_ping)
  upgrades.split("baskets", unpack)
  upgrades.rewrite("cents", to_cents)
  upgrades
}

// Gives the events the positions 1, 2, 3 and so on.
pub fn stream(events: [(Str, Event)]) -> List<Stored<Event>> {
  List.filled_by(events.size, i => Stored {
    position: i + 1,
    entity: events[i].0,
    event: events[i].1,
  })
}

pub fn reader_of(
  events: [(Str, Event)],
  upgrades: Upgrades<Event> = shop_upgrades(),
) -> Reader<Event> {
  var reader = Reader.new(upgrades)
  for stored in stream(events) { reader.push(stored) }
  reader
}

pub fn drain(edit reader: Reader<Event>) -> List<Upgraded<Event>> {
  var events = List<Upgraded<Event>>()
  while reader.next() is some(event) { events.push(event) }
  events
}

// Takes the events that are ready, each as a line such as "ann [1] paid(5)".
pub fn lines(edit reader: Reader<Event>) -> List<Text> {
  drain(edit reader).map(each => "{each.entity} {each.sources} {each.event}")
}

// Returns what `next` fails with.
pub fn report_from<Any: Owned + Copy>(edit reader: Reader<Any>) -> Stuck {
  _ = reader.next() catch stuck { return stuck }
  panic("the read isn't stuck")
}

pub type Format = json | bytes

// Saves a checkpoint and loads it again, as a program that restarts would.
pub fn reloaded(reader: Reader<Event>, format: Format = :json) -> Checkpoint<Event> {
  match format {
    :json => json.decode<Checkpoint<Event>>(json.encode(reader.checkpoint()))
    :bytes => bytes.try_decode<Checkpoint<Event>>(bytes.encode(reader.checkpoint()))
      else panic("it reads back")
  }
}

// Turns the JSON of a checkpoint from before those had versions into what's saved for it now.
pub fn with_versions(earlier: Str) -> Text {
  earlier
    .replace(`"backlog":`, `"backlog":{"versioned":`)
    .replace(`,"carried":`, `},"carried":{"versioned":`)
    .replace(`,"emitted":`, `},"emitted":`)
}
