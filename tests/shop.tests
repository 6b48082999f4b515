// The history of a small shop, and the upgrades that the tests choose from.
import bytes { Bytes }
import json { Json }
import upgrader { Fallback, Join, Limit, Memory, Reader, Refusal, Upgrades }
import ./reads { Format, reloaded, store }

// Saved samples spell these cases' names, so add to them and don't rename them.
pub type Event =
  | added(Text)
  | addressed(Text)
  | currency(Text)
  | named(Text)
  | paid(cents: Int)
  | paid_by(cents: Int, payer: Text)
  | paid_in(cents: Int, currency: Text)
  | payment  // This is for tests in which the amount doesn't matter.
  // These two are current until the shop declares "cents".
  | dollars(Int)
  | dollars_from(Int, payer: Text)
  // The rest are old formats.
  | basket(List<Text>)
  | booklet
  | city(Text)
  | coupon(Int)
  | first_name(Text)
  | last_name(Text)
  | ping
  | street(Text)
  | town(Text)
  | voucher

pub Event is Json, Bytes

pub fn is_current(event: Event) -> Bool {
  event is :added(_) | :addressed(_) | :currency(_) | :named(_)
    or event is :paid(_) | :paid_by(_, _) | :paid_in(_, _) | :payment
}

fn is_current_before_cents(event: Event) -> Bool {
  is_current(event) or event is :dollars(_) | :dollars_from(_, _)
}

// When a combination falls back.
pub type Patience = no_fallback | until_the_end | limit(Limit)

// Declares the upgrades that these words name. "baskets!" is a rewrite that's named "baskets".
pub fn upgrades_named(
  words: Str,
  addresses: Patience = :no_fallback,
  names: Patience = :no_fallback,
) -> Upgrades<Event> {
  has_cents = words.words().has("cents")
  var all = Upgrades<Event>.new(if has_cents { is_current } else { is_current_before_cents })
  for word in words.words() {
    match word {
      "addresses" => all.combine(word, is_street, join_address, fallback(addresses, without_town))
      "baskets" => all.split(word, to_items)
      "baskets!" => all.rewrite("baskets", jam_to_honey)
      "booklets" => all.split(word, to_coupons)
      "capitals" => all.rewrite(word, in_capitals)
      "cents" | "pence" => all.rewrite(word, to_cents)
      "currency" => all.carry(word, remember_currencies, with_currency)
      "honey" => all.rewrite(word, jam_to_honey)
      "names" => all.combine(word, is_first_name, join_name, fallback(names, without_last_name))
      "payers" => all.carry(word, remember_names, with_payer)
      "pings" => all.drop(word, is_ping)
      "strict" => all.rewrite(word, refuse_vouchers)
      "vouchers" => all.drop(word, is_voucher)
      else => panic("there's no such upgrade")
    }
  }

  all
}

pub fn shop_upgrades() -> Upgrades<Event> { upgrades_named("pings baskets cents") }
pub fn address_upgrades() -> Upgrades<Event> { upgrades_named("pings baskets cents addresses") }

// Gives the events the positions 1, 2, 3 and so on.
pub fn reader_of(
  events: [(Str, Event)],
  upgrades: Upgrades<Event> = shop_upgrades(),
) -> Reader<Event> {
  var reader = Reader.new(upgrades)
  for (entity, event) in events { store(edit reader, entity, [event]) }
  reader
}

// Saves a checkpoint in this format, and resumes from it with the upgrades that the words name.
pub fn resumed_with(reader: Reader<Event>, words: Str, format: Format) -> Reader<Event> {
  Reader.resume(upgrades_named(words), reloaded(reader.checkpoint(), format))
}

pub fn to_cents(event: Event) -> Event? {
  match event {
    :dollars(amount) => :paid(cents_in(amount))
    :dollars_from(amount, payer) => :paid_by(cents_in(amount), payer)
    else => none
  }
}

fn cents_in(dollars: Int) -> Int {
  dollars.checked_mul(100) else fail Refusal { reason: "too many dollars" }
}

fn jam_to_honey(event: Event) -> Event? {
  if event is :added("jam") { :added("honey") } else { none }
}

fn in_capitals(event: Event) -> Event? {
  :added(item) = event else return none
  :added(item.upper_ascii())
}

fn refuse_vouchers(event: Event) -> Event? {
  if is_voucher(event) { fail Refusal { reason: "vouchers aren't taken" } }
  none
}

fn to_items(event: Event) -> List<Event>? {
  :basket(items) = event else return none
  items.map(item => Event.added(item))
}

fn to_coupons(event: Event) -> List<Event>? {
  if event is :booklet { [:coupon(1), :coupon(2)] } else { none }
}

fn is_ping(event: Event) -> Bool { event is :ping }
fn is_voucher(event: Event) -> Bool { event is :voucher }

fn remember_names(event: Event) -> Memory {
  if event is :named(_) { :remember } else { :keep }
}

fn with_payer(earlier: Event?, event: Event) -> Event? {
  (some(:named(payer)), :dollars(amount)) = (earlier, event) else return none
  :dollars_from(amount, payer)
}

pub fn remember_currencies(event: Event) -> Memory {
  if event is :currency(_) { :remember } else { :keep }
}

pub fn with_currency(earlier: Event?, event: Event) -> Event? {
  (some(:currency(currency)), :paid(cents)) = (earlier, event) else return none
  :paid_in(cents, currency)
}

pub fn is_street(event: Event) -> Bool { event is :street(_) }

// An address used to be stored as a street, and later a town.
pub fn join_address(parts: [Event], next: Event) -> Join<Event> {
  :street(street) = parts[0] else panic("an address starts with its street")
  match next {
    :town("") => fail Refusal { reason: "the town is blank" }
    :town(town) => :complete(:addressed("{street}, {town}"))
    else => :unrelated
  }
}

fn without_town(parts: [Event]) -> Event {
  [:street(street)] = parts else panic("an address starts with its street")
  :addressed("{street}, ?")
}

fn is_first_name(event: Event) -> Bool { event is :first_name(_) }

fn join_name(parts: [Event], next: Event) -> Join<Event> {
  (:first_name(first), :last_name(last)) = (parts[0], next) else return :unrelated
  :complete(:named("{first} {last}"))
}

fn without_last_name(parts: [Event]) -> Event {
  [:first_name(first)] = parts else panic("a name starts with its first name")
  :named("{first} ?")
}

fn fallback(patience: Patience, take make: fn([Event]) -> Event) -> Fallback<Event>? {
  match patience {
    :no_fallback => none
    :until_the_end => Fallback { make }
    :limit(limit) => Fallback { make, limit }
  }
}
