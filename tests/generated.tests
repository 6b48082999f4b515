// Upgrades and streams that tests can generate. There are few kinds of event and few entities, so
// that upgrades often act on each other's output.
import bytes { Bytes }
import json { Json }
import random { Rng }
import upgrader { Join, Memory, Refusal, Stored, Upgrades }

pub type Kind = a | b | c

// `digest` depends on everything that went into the event, and on the order.
pub data Event { kind: Kind, digest: u32 }

pub Event is Json, Bytes

pub type Entity = ann | bob
pub type History = List<(Entity, Kind)>

pub type Rule =
  | rewrite(from: Kind, to: Kind)
  | split(from: Kind, first: Kind, second: Kind)
  | drop(Kind)
  | carry(remembered: Kind, forgotten: Kind)
  | combine(Recipe)

// A combination starts at `first` and takes in each `middle`, until it comes to `last`.
pub data Recipe { first: Kind, middle: Kind?, last: Kind, is_last_a_part: Bool, into: Kind }

// Each split can double the stream.
pub type Rules = List<Rule> where it.size <= 5

fn made_of(kind: Kind, events: [Event]) -> Event {
  var digest: u32 = 1
  for event in events { digest = digest *% 1_000_003 +% event.digest }
  Event { kind, digest }
}

pub fn rewritten(event: Event, from: Kind, to: Kind) -> Event? {
  if event.kind == from { made_of(to, [event]) } else { none }
}

pub fn pieces(event: Event, from: Kind, first: Kind, second: Kind) -> List<Event>? {
  if event.kind != from { return none }
  [made_of(first, [event]), made_of(second, [event, event])]
}

pub fn is_of(event: Event, kind: Kind) -> Bool { event.kind == kind }

pub fn memory(event: Event, remembered: Kind, forgotten: Kind) -> Memory {
  if event.kind == remembered {
    :remember
  } else if event.kind == forgotten {
    :forget
  } else {
    :keep
  }
}

pub fn filled(earlier: Event?, event: Event) -> Event? { made_of(event.kind, [try earlier, event]) }

pub fn joined(parts: [Event], next: Event, recipe: Recipe) -> Join<Event> {
  if next.kind != recipe.last {
    return if next.kind == recipe.middle { :part } else { :unrelated }
  }

  if not recipe.is_last_a_part { return :ended(made_of(recipe.into, parts)) }
  :complete(made_of(recipe.into, parts + [next]))
}

pub fn always_current(_event: Event) -> Bool { true }

// Each upgrade is named by its index.
pub fn upgrades_of(rules: [Rule], take is_current: fn(Event) -> Bool) -> Upgrades<Event> {
  var upgrades = Upgrades<Event>.new(is_current)
  for index, rule in rules {
    name = "{index}"
    match rule {
      :rewrite(from, to) => upgrades.rewrite(name, rewritten(_, from, to))
      :split(from, first, second) => upgrades.split(name, pieces(_, from, first, second))
      :drop(kind) => upgrades.drop(name, is_of(_, kind))
      :carry(remembered, forgotten) =>
        upgrades.carry(name, memory(_, remembered, forgotten), filled)
      :combine(recipe) => upgrades.combine(name, is_of(_, recipe.first), joined(_, _, recipe))
    }
  }

  upgrades
}

pub fn stored_at(position: Int, entity: Entity, kind: Kind) -> Stored<Event> {
  Stored { position, entity: entity.name, event: Event { kind, digest: u32(position) } }
}

pub fn stream(history: History) -> List<Stored<Event>> {
  List.filled_by(history.size, i => stored_at(i, history[i].0, history[i].1))
}

// Generated lists lean short, so these draw long ones, in which half of the upgrades combine.
pub fn busy_rules(edit rng: Rng) -> List<Rule> {
  List.filled_by(4, _ => {
    [first, second, third, into] =
      List.filled_by(4, _ => any_kind(edit rng)) else panic("there are four")
    middle: Kind? = if rng.below(2) == 0 { second } else { none }
    match rng.below(8) {
      0 => Rule.rewrite(first, into)
      1 => Rule.split(first, second, third)
      2 => Rule.drop(first)
      3 => Rule.carry(first, second)
      else =>
        Rule.combine(Recipe { first, middle, last: third, is_last_a_part: rng.below(3) > 0, into })
    }
  })
}

pub fn busy_history(edit rng: Rng) -> History {
  List.filled_by(24, _ => (Entity.all[rng.below(Entity.all.size)], any_kind(edit rng)))
}

fn any_kind(edit rng: Rng) -> Kind { Kind.all[rng.below(Kind.all.size)] }
