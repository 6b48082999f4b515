// Has Stet record all of the package that mustn't change (checkpoints.stet). It converts every type
// that a user can save, as bytes, as JSON and in a store.

import bytes { Bytes }
import json { Json }
import scope/upgrader {
  Cause, Checkpoint, EarlierCheckpoint, Fallback, Join, Limit, Memory, Reader, Refusal, Sources,
  Stored, Unfinished, Upgraded, Waiting,
}
import server/store
import ./payments { Event, from_hex, no_upgrades, print_rest, to_hex, unread }

type Kept =
  | cause(Cause)
  | join(Join<Event>)
  | limit(Limit)
  | memory(Memory)
  | refusal(Refusal)
  | sources(Sources)
  | stored(Stored<Event>)
  | unfinished(Unfinished<Event>)
  | upgraded(Upgraded<Event>)
  | waiting(Waiting<Event>)

data Progress { checkpoint: Checkpoint<Event> = at_the_start(), kept: List<Kept> }
data ProgressV1 { checkpoint: Checkpoint<Event>?, kept: List<Kept> }
data EarlierProgress { checkpoint: EarlierCheckpoint<Event>, kept: List<Kept> }

ProgressV1 is Json, store.Row
EarlierProgress is Bytes

Progress is Json {
  is_saved = true
  version = 2

  fn upgrade(take old: ProgressV1) -> Progress {
    Progress { checkpoint: old.checkpoint else at_the_start(), kept: old.kept }
  }
}

Progress is Bytes {
  is_saved = true
  version = 2

  fn upgrade(take old: EarlierProgress) -> Progress {
    Progress { checkpoint: old.checkpoint.into_checkpoint(), kept: old.kept }
  }
}

data Row { checkpoint: Checkpoint<Event>, kept: List<Kept> }

Row is store.Row {
  version = 2

  fn upgrade(take old: ProgressV1) -> Row {
    Row { checkpoint: old.checkpoint else at_the_start(), kept: old.kept }
  }
}

pub type State { rows: store.Table<Text, Row> = store.Table() }

pub State is store.Tables

// The checkpoint of a new reader that has every kind of upgrade.
fn at_the_start() -> Checkpoint<Event> {
  var upgrades = no_upgrades<Event>()
  {
    upgrades.rewrite("a", rewrite_nothing)
    upgrades.split("b", split_nothing)
    upgrades.drop("c", is_voucher)
    upgrades.carry("d", keep, fill_nothing)
    upgrades.combine("e", is_voucher, join_nothing, Fallback { make: first_part, limit: 1 })
  } catch _ {
    panic("the names differ")
  }

  Reader.new(upgrades).checkpoint()
}

fn rewrite_nothing(_event: Event) -> Event? { none }
fn split_nothing(_event: Event) -> List<Event>? { none }
fn is_voucher(event: Event) -> Bool { event is :voucher }
fn keep(_event: Event) -> Memory { :keep }
fn fill_nothing(_earlier: Event?, _event: Event) -> Event? { none }
fn join_nothing(_parts: [Event], _next: Event) -> Join<Event> { :unrelated }
fn first_part(parts: [Event]) -> Event { parts[0] }

fn main() {
  if Env.args() is [as_json, as_hex] {
    print_rest(json.decode_saved<Progress>(as_json).checkpoint)
    print_rest(from_hex<Progress>(as_hex).checkpoint)
  } else {
    progress = Progress { checkpoint: unread(Event.paid(5)), kept: [] }
    Console.print(json.encode(progress))
    Console.print(to_hex(progress))
  }
}
