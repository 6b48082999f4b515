// Upgrades and streams that tests can generate. There are few kinds of event and few entities, so
// that upgrades often act on each other's output.
import bytes { Bytes }
import json { Json }
import random { Rng }
import upgrader { Fallback, Join, Memory, Reader, Refusal, Stored, Upgrades }
import ./reads { reloaded }

pub type Kind = a | b | c

// `digest` depends on everything that went into the event, and on the order.
pub data Event { kind: Kind, digest: u32 }

pub Event is Json, Bytes

pub type Entity = ann | bob
pub type History = List<(Entity, Kind)>

// A picky upgrade refuses some of the events that it's given.
pub data Rule { action: Action, is_picky: Bool }

pub type Action =
  | rewrite(from: Kind, to: Kind)
  | split(from: Kind, into: Kinds)
  | drop(Kind)
  | carry(remembered: Kind, forgotten: Kind)
  | combine(Recipe)

// A combination starts at `first` and takes in each `middle`, until it comes to `last`.
pub data Recipe {
  first: Kind,
  middle: Kind?,
  last: Kind,
  is_last_a_part: Bool,
  into: Kind,
  backup: Backup? = none,
}

// A fallback. Its limit is short, as generated streams are.
pub data Backup { into: Kind, limit: ShortLimit? }
pub type ShortLimit = Int where 0 <= it <= 12

// Each split can triple the stream.
pub type Kinds = List<Kind> where it.size <= 3
pub type Rules = List<Rule> where it.size <= 5

fn made_of(kind: Kind, events: [Event]) -> Event {
  var digest: u32 = 1
  for event in events { digest = digest *% 1_000_003 +% event.digest }
  Event { kind, digest }
}

pub fn rewritten(event: Event, from: Kind, to: Kind) -> Event? {
  if event.kind == from { made_of(to, [event]) } else { none }
}

pub fn pieces(event: Event, from: Kind, into: [Kind]) -> List<Event>? {
  if event.kind != from { return none }
  List.filled_by(into.size, i => made_of(into[i], List.filled(i + 1, event)))
}

pub fn is_of(event: Event, kind: Kind) -> Bool { event.kind == kind }

pub fn memory(event: Event, remembered: Kind, forgotten: Kind) -> Memory {
  if event.kind == remembered {
    :remember
  } else if event.kind == forgotten {
    :forget
  } else {
    :keep
  }
}

pub fn filled(earlier: Event?, event: Event) -> Event? { made_of(event.kind, [try earlier, event]) }

pub fn joined(parts: [Event], next: Event, recipe: Recipe) -> Join<Event> {
  if next.kind != recipe.last {
    return if next.kind == recipe.middle { :part } else { :unrelated }
  }

  if not recipe.is_last_a_part { return :ended(made_of(recipe.into, parts)) }
  :complete(made_of(recipe.into, parts + [next]))
}

// The first part is counted twice, so that this differs from what `joined` would make.
pub fn fallen_back(parts: [Event], into: Kind) -> Event { made_of(into, parts + [parts[0]]) }

pub fn always_current(_event: Event) -> Bool { true }

pub fn is_mostly_current(event: Event) -> Bool { event.digest % 5 != 4 }

pub fn Rule.refuses(self, event: Event) -> Bool { @is_picky and event.digest % 7 == 3 }

fn Rule.inspect(self, event: Event) {
  if @refuses(event) { fail Refusal { reason: "{event.digest}" } }
}

fn rewrite_by(event: Event, rule: Rule, from: Kind, to: Kind) -> Event? {
  rule.inspect(event)
  rewritten(event, from, to)
}

fn split_by(event: Event, rule: Rule, from: Kind, into: [Kind]) -> List<Event>? {
  rule.inspect(event)
  pieces(event, from, into)
}

fn drop_by(event: Event, rule: Rule, kind: Kind) -> Bool {
  rule.inspect(event)
  is_of(event, kind)
}

fn fill_by(earlier: Event?, event: Event, rule: Rule) -> Event? {
  rule.inspect(event)
  filled(earlier, event)
}

fn join_by(parts: [Event], next: Event, rule: Rule, recipe: Recipe) -> Join<Event> {
  rule.inspect(next)
  joined(parts, next, recipe)
}

fn fallback_of(recipe: Recipe) -> Fallback<Event>? {
  Backup { into, limit } = try recipe.backup
  Fallback { make: fallen_back(_, into), limit: limit.map(positions => positions) }
}

// Each upgrade is named by its index.
pub fn upgrades_of(rules: [Rule], take is_current: fn(Event) -> Bool) -> Upgrades<Event> {
  var upgrades = Upgrades<Event>.new(is_current)
  for index, rule in rules {
    name = "{index}"
    match rule.action {
      :rewrite(from, to) => upgrades.rewrite(name, rewrite_by(_, rule, from, to))
      :split(from, into) => upgrades.split(name, split_by(_, rule, from, into))
      :drop(kind) => upgrades.drop(name, drop_by(_, rule, kind))
      :carry(remembered, forgotten) =>
        upgrades.carry(name, memory(_, remembered, forgotten), fill_by(_, _, rule))
      :combine(recipe) => {
        fallback = fallback_of(recipe)
        upgrades.combine(name, is_of(_, recipe.first), join_by(_, _, rule, recipe), fallback)
      }
    }
  }

  upgrades
}

// Saves a checkpoint, and resumes from it with these rules.
pub fn restarted(
  reader: Reader<Event>,
  rules: [Rule],
  as_json: Bool,
  take is_current: fn(Event) -> Bool,
) -> Reader<Event> {
  checkpoint = reloaded(reader.checkpoint(), if as_json { :json } else { :bytes })
  Reader.resume(upgrades_of(rules, is_current), checkpoint)
}

pub fn stored_at(position: Int, entity: Entity, kind: Kind) -> Stored<Event> {
  Stored { position, entity: entity.name, event: Event { kind, digest: u32(position) } }
}

pub fn stream(history: History) -> List<Stored<Event>> {
  List.filled_by(history.size, i => stored_at(i, history[i].0, history[i].1))
}

// Generated lists lean short, so these draw long ones, in which half of the upgrades combine.
pub fn busy_rules(edit rng: Rng, has_fallbacks: Bool) -> List<Rule> {
  rules = List.filled_by(4, _ => {
    [first, second, third, into] =
      List.filled_by(4, _ => any_kind(edit rng)) else panic("there are four")
    middle: Kind? = if rng.below(2) == 0 { second } else { none }
    action: Action = match rng.below(8) {
      0 => :rewrite(first, into)
      1 => :split(first, List.filled_by(rng.below(4), _ => any_kind(edit rng)))
      2 => :drop(first)
      3 => :carry(first, second)
      else =>
        :combine(Recipe { first, middle, last: third, is_last_a_part: rng.below(3) > 0, into })
    }

    Rule { action, is_picky: rng.below(3) == 0 }
  })

  if has_fallbacks { with_fallbacks(rules, edit rng) } else { rules }
}

// Draws new fallbacks for most of the combines, and takes them from the rest.
pub fn with_fallbacks(take rules: List<Rule>, edit rng: Rng) -> List<Rule> {
  for edit rule in rules {
    :combine(recipe) = edit rule.action else continue
    limit: ShortLimit? = if rng.below(5) == 0 { none } else { rng.below(9) }
    recipe.backup = if rng.below(5) == 0 {
      none
    } else {
      Backup { into: any_kind(edit rng), limit }
    }
  }

  rules
}

pub fn busy_history(edit rng: Rng) -> History {
  List.filled_by(24, _ => (Entity.all[rng.below(Entity.all.size)], any_kind(edit rng)))
}

fn any_kind(edit rng: Rng) -> Kind { Kind.all[rng.below(Kind.all.size)] }
