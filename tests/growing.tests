// A shop whose list of upgrades grows, which the tests of added upgrades share.
import bytes { Bytes }
import json { Json }
import upgrader { Fallback, Join, Memory, Reader, Upgrades }
import ./reads { Format, reloaded }

pub type Event =
  | basket(List<Text>)
  | item(Text)
  | street(Text)
  | town(Text)
  | addressed(Text)
  | first_name(Text)
  | last_name(Text)
  | named(Text)
  | dollars(Int)
  | cents(Int)
  | dollars_from(Int, Text)
  | cents_from(Int, Text)
  | voucher

pub Event is Json, Bytes

fn is_current(event: Event, has_cents: Bool) -> Bool {
  match event {
    :dollars(_) | :dollars_from(_, _) => not has_cents
    :item(_) | :addressed(_) | :named(_) | :cents(_) | :cents_from(_, _) => true
    else => false
  }
}

fn to_items(event: Event) -> List<Event>? {
  :basket(items) = event else return none
  items.map(item => Event.item(item))
}

fn is_street(event: Event) -> Bool { event is :street(_) }

fn join_address(parts: [Event], next: Event) -> Join<Event> {
  (:street(street), :town(town)) = (parts[0], next) else return :unrelated
  :complete(:addressed("{street}, {town}"))
}

fn without_town(parts: [Event]) -> Event {
  [:street(street)] = parts else panic("an address starts with its street")
  :addressed("{street}, ?")
}

fn is_first_name(event: Event) -> Bool { event is :first_name(_) }

fn join_name(parts: [Event], next: Event) -> Join<Event> {
  (:first_name(first), :last_name(last)) = (parts[0], next) else return :unrelated
  :complete(:named("{first} {last}"))
}

fn remember_names(event: Event) -> Memory {
  if event is :named(_) { :remember } else { :keep }
}

fn with_payer(earlier: Event?, event: Event) -> Event? {
  (some(:named(name)), :dollars(amount)) = (earlier, event) else return none
  :dollars_from(amount, name)
}

fn to_cents(event: Event) -> Event? {
  match event {
    :dollars(amount) => :cents(amount * 100)
    :dollars_from(amount, name) => :cents_from(amount * 100, name)
    else => none
  }
}

fn jam_to_honey(event: Event) -> Event? {
  if event is :item("jam") { :item("honey") } else { none }
}

fn in_capitals(event: Event) -> Event? {
  :item(name) = event else return none
  :item(name.upper_ascii())
}

fn is_voucher(event: Event) -> Bool { event is :voucher }

// Declares the upgrades that these words name. A ? gives "addresses" a fallback, and a ! makes
// "baskets" a rewrite.
pub fn upgrades(words: Str) -> Upgrades<Event> {
  has_cents = words.words().has("cents")
  var all = Upgrades<Event>.new(is_current(_, has_cents))
  for word in words.words() {
    match word {
      "baskets" => all.split(word, to_items)
      "baskets!" => all.rewrite("baskets", jam_to_honey)
      "addresses" => all.combine(word, is_street, join_address)
      "addresses?" =>
        all.combine("addresses", is_street, join_address, Fallback { make: without_town })
      "names" => all.combine(word, is_first_name, join_name)
      "payers" => all.carry(word, remember_names, with_payer)
      "cents" => all.rewrite(word, to_cents)
      "honey" => all.rewrite(word, jam_to_honey)
      "capitals" => all.rewrite(word, in_capitals)
      "vouchers" => all.drop(word, is_voucher)
      else => panic("there's no such upgrade")
    }
  }

  all
}

// Saves a checkpoint in this format, and resumes from it with the upgrades that the words name.
pub fn resumed_with(reader: Reader<Event>, words: Str, format: Format) -> Reader<Event> {
  Reader.resume(upgrades(words), reloaded(reader.checkpoint(), format))
}
