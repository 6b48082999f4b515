// A shop whose record of an amount goes from version 1, in dollars, to version 2, in cents.
import bytes { Anywhere, Bytes }
import json { Json }
import upgrader { Checkpoint, Join, Memory, Reader, Upgrades }
import ./reads { reloaded_as, store }

pub trait Amount: Owned + Copy {
  of(units: Int) -> Self uses nothing
  units(self) -> Int uses nothing
}

pub data Dollars { amount: u32 }

pub Dollars is Json, Bytes

pub Dollars is Amount {
  fn of(units: Int) -> Dollars { Dollars { amount: u32(units) } }
  fn units(self) -> Int { @amount }
}

pub data Cents { amount: Int }

pub Cents is Json, Bytes {
  version = 2

  fn upgrade(take old: Dollars) -> Cents { Cents { amount: Int(old.amount) * 100 } }
}

pub Cents is Amount {
  fn of(units: Int) -> Cents { Cents { amount: units } }
  fn units(self) -> Int { @amount }
}

pub type Kind = payment | refund | deposit | balance | order
pub data Event<A: Owned> { kind: Kind, money: A }

pub Event<A: Json + Owned> is Json { is_saved = true }
pub Event<A: Bytes<For> + Owned> is Bytes { is_saved = true }

pub Event<A: Amount> is Shown {
  fn text(self) -> Text { "{@kind} {@money.units()}" }
}

fn is_current<A: Amount>(_event: Event<A>) -> Bool { true }

fn remember_payments<A: Amount>(event: Event<A>) -> Memory {
  if event.kind is :payment { :remember } else { :keep }
}

fn fill_refund<A: Amount>(earlier: Event<A>?, event: Event<A>) -> Event<A>? {
  if event.kind is :refund { Event { kind: :refund, money: (try earlier).money } } else { none }
}

fn is_deposit<A: Amount>(event: Event<A>) -> Bool { event.kind is :deposit }

fn join_order<A: Amount>(parts: [Event<A>], next: Event<A>) -> Join<Event<A>> {
  if next.kind is not :balance { return :unrelated }
  :complete(Event { kind: :order, money: A.of(parts[0].money.units() + next.money.units()) })
}

pub fn no_upgrades<A: Amount>() -> Upgrades<Event<A>> { Upgrades<Event<A>>.new(is_current<A>) }

pub fn upgrades<A: Amount>() -> Upgrades<Event<A>> {
  var all = no_upgrades<A>()
  all.carry("last", remember_payments<A>, fill_refund<A>)
  all.combine("orders", is_deposit<A>, join_order<A>)
  all
}

// Pushes an event at the next position. Those start from 1.
pub fn store_amount<A: Amount>(
  edit reader: Reader<Event<A>>,
  kind: Kind,
  units: Int,
  entity: Str = "ann",
) {
  store(edit reader, entity, [Event { kind, money: A.of(units) }])
}

// A user's own record, which they save.
pub data Progress<A: Owned> { checkpoint: Checkpoint<Event<A>> }

pub Progress<A: Json + Owned + Copy> is Json { is_saved = true }
pub Progress<A: Bytes<For> + Owned + Copy> is Bytes { is_saved = true }

// The same, but they haven't said that it's saved. Stet's own check only asks them to for bytes.
pub data Unmarked<A: Owned> { before: Cents, checkpoint: Checkpoint<Event<A>>, after: Cents }

pub Unmarked<A: Json + Owned + Copy> is Json

type Checkpoints<A: Owned> = List<Checkpoint<Event<A>>>

pub type Place =
  | json
  | bytes
  | json_record
  | bytes_record
  | json_list
  | bytes_list
  | unmarked_json_record

// Saves a checkpoint in a release whose amounts are A, and loads it in one whose amounts are B.
pub fn migrated<A: Amount + Json + Bytes<Anywhere>, B: Amount + Json + Bytes<Anywhere>>(
  checkpoint: Checkpoint<Event<A>>,
  place: Place,
) -> Checkpoint<Event<B>> {
  list = List.filled(2, checkpoint)
  match place {
    :json => reloaded_as(checkpoint, :json)
    :bytes => reloaded_as(checkpoint, :bytes)
    :json_record => json.decode_saved<Progress<B>>(json.encode(Progress { checkpoint })).checkpoint
    :bytes_record =>
      reloaded_as<Progress<A>, Progress<B>>(Progress { checkpoint }, :bytes).checkpoint
    :json_list => reloaded_as<Checkpoints<A>, Checkpoints<B>>(list, :json)[1]
    :bytes_list => reloaded_as<Checkpoints<A>, Checkpoints<B>>(list, :bytes)[1]
    :unmarked_json_record => {
      cent = Cents { amount: 1 }
      saved = json.encode(Unmarked { before: cent, checkpoint, after: cent })
      record = json.decode<Unmarked<B>>(saved)
      expect (record.before, record.after) == (cent, cent)
      record.checkpoint
    }
  }
}
