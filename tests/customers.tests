// Customers whose addresses and names may lack their last parts, which the tests of fallbacks
// share.
import bytes { Bytes }
import json { Json }
import upgrader { Fallback, Join, Limit, Reader, Refusal, Stored, Stuck, Unfinished, Upgrades }
import ./reads { Format, collect_lines, next_line, reloaded }

// Nothing upgrades a voucher, which is in an old format.
pub type Event =
  | street(Text)
  | town(Text)
  | first_name(Text)
  | last_name(Text)
  | voucher
  | payment
  | addressed(Text)
  | named(Text)

pub Event is Json, Bytes

fn is_current(event: Event) -> Bool { event is :payment | :addressed(_) | :named(_) }
fn is_street(event: Event) -> Bool { event is :street(_) }
fn is_first_name(event: Event) -> Bool { event is :first_name(_) }

fn join_address(parts: [Event], next: Event) -> Join<Event> {
  (:street(street), :town(town)) = (parts[0], next) else return :unrelated
  if town == "" { fail Refusal { reason: "the town is blank" } }
  :complete(:addressed("{street}, {town}"))
}

fn join_name(parts: [Event], next: Event) -> Join<Event> {
  (:first_name(first), :last_name(last)) = (parts[0], next) else return :unrelated
  :complete(:named("{first} {last}"))
}

fn without_town(parts: [Event]) -> Event {
  [:street(street)] = parts else panic("an address starts with its street")
  :addressed("{street}, ?")
}

fn without_last_name(parts: [Event]) -> Event {
  [:first_name(first)] = parts else panic("a name starts with its first name")
  :named("{first} ?")
}

// When a combination falls back.
pub type Patience = no_fallback | until_the_end | limit(Limit)

pub fn upgrades(addresses: Patience, names: Patience) -> Upgrades<Event> {
  var all = Upgrades<Event>.new(is_current)
  all.combine("addresses", is_street, join_address, fallback_of(addresses, without_town))
  all.combine("names", is_first_name, join_name, fallback_of(names, without_last_name))
  all
}

fn fallback_of(patience: Patience, take make: fn([Event]) -> Event) -> Fallback<Event>? {
  match patience {
    :no_fallback => none
    :until_the_end => Fallback { make }
    :limit(limit) => Fallback { make, limit }
  }
}

// A reader that restarts before every call, from a checkpoint in this format, if there is one.
pub data Read { upgrades: Upgrades<Event>, format: Format?, reader: Reader<Event> }

// A test that calls this is run without restarts, and with them in each format.
pub fn Read.new(addresses: Patience = :limit(3), names: Patience = :limit(3)) -> Read {
  formats: List<Format?> = [none, :json, :bytes]
  all = upgrades(addresses, names)
  Read { upgrades: all, format: each(formats), reader: Reader.new(all) }
}

fn Read.restart(edit self) {
  @reader = Reader.resume(@upgrades, reloaded(@reader.checkpoint(), @format else return))
}

// Restarts with other fallbacks.
pub fn Read.mend(edit self, addresses: Patience = :limit(3), names: Patience = :limit(3)) {
  @restart()
  @upgrades = upgrades(addresses, names)
  @reader = Reader.resume(@upgrades, @reader.checkpoint())
}

pub fn Read.push(edit self, events: [(Int, Str, Event)]) {
  for (position, entity, event) in events {
    @restart()
    @reader.push(Stored { position, entity, event })
  }
}

pub fn Read.end(edit self) {
  @restart()
  @reader.end()
}

pub fn Read.next(edit self) -> Text? {
  @restart()
  next_line(edit @reader)
}

pub fn Read.lines(edit self) -> List<Text> { collect_lines(() => @next()) }

pub fn Read.skip(edit self, report: Stuck) -> Event? {
  @restart()
  @reader.skip(report)
}

pub fn Read.abandon(edit self, entity: Str) -> Unfinished<Event>? {
  @restart()
  @reader.abandon(entity)
}

// Finishes, and returns the combinations that are reported. It fails if anything is unread.
pub fn Read.finish(edit self) -> List<Text> {
  @restart()
  @reader.finish() catch incomplete {
    :unfinished(all) = incomplete else fail incomplete
    return all.map(each => "{each.upgrade} {each.entity} {each.sources}")
  }

  []
}
