// The list of upgrades that a user declares.

// An upgrade's function fails with this if it can't make sense of an event.
pub data Refusal { reason: Text }

// An upgrade was declared with the name of an earlier one, of any kind, and wasn't added.
pub data NameTaken { name: Text }

NameTaken is Shown {
  fn text(self) -> Text { "there's already an upgrade named \"{@name}\"" }
}

// What a carry does with an event that has been through it. `remember` carries this event forward
// in place of any earlier one, `keep` goes on carrying the earlier one, and `forget` carries
// nothing.
pub type Memory = keep | remember | forget

// What an event means to the combination that its entity has open.
pub type Join<Event: Owned> =
  | unrelated  // It waits, and comes out after the combined event.
  | part  // It's a part, and more are needed.
  | complete(Event)  // It's the last part, and this is the combined event.
  | ended(Event)  // It isn't a part, but shows that there are no more. This is the combined event.

// What becomes of a combination whose last part never comes. `make` is given the parts so far, and
// returns the combined event. That happens once the read reaches a position beyond the
// combination's deadline, which is its first source plus `limit`, or else once the stream has
// ended.
pub data Fallback<Event: Owned> { make: fn([Event]) -> Event, limit: Limit? = none }

// A number of positions, gaps included. It says nothing about time.
pub type Limit = Int where it >= 0

internal type Action<Event: Owned> =
  | rewrite(fn(Event) -> Event? fails Refusal)
  | split(fn(Event) -> List<Event>? fails Refusal)
  | drop(fn(Event) -> Bool fails Refusal)
  | carry(memory: fn(Event) -> Memory, fill: fn(Event?, Event) -> Event? fails Refusal)
  | combine(
    starts: fn(Event) -> Bool,
    join: fn([Event], Event) -> Join<Event> fails Refusal,
    fallback: Fallback<Event>?,
  )

internal data Upgrade<Event: Owned> { name: Text, action: Action<Event> }

// Every event passes through each upgrade once, in the order that they were declared, so an upgrade
// sees what the earlier ones made. `Event` is one type that can hold every format, old and new.
// Declaring an upgrade fails with NameTaken if an earlier one has exactly that name.
pub type Upgrades<Event: Owned> {
  internal is_current: fn(Event) -> Bool,
  internal readonly list: List<Upgrade<Event>>,
}
  // A checkpoint knows an upgrade by its name, and couldn't tell if two with one name were swapped.
  claim every j, later in @list {
    every i in 0..j { @list[i].name != later.name }
  }

// `is_current` says whether an event is in a format that the program still uses.
pub fn Upgrades.new(take is_current: fn(Event) -> Bool) -> Upgrades<Event> {
  Upgrades { is_current, list: [] }
}

// Replaces an event with the one that `rewrite` returns, or leaves it alone if that's none.
pub fn Upgrades.rewrite(edit self, name: Str, take rewrite: fn(Event) -> Event? fails Refusal)
    fails NameTaken {
  @declare(name, :rewrite(rewrite))
}

// Replaces an event with those that `split` returns, or leaves it alone if that's none.
pub fn Upgrades.split(edit self, name: Str, take split: fn(Event) -> List<Event>? fails Refusal)
    fails NameTaken {
  @declare(name, :split(split))
}

// Leaves out the events for which `is_obsolete` is true.
pub fn Upgrades.drop(edit self, name: Str, take is_obsolete: fn(Event) -> Bool fails Refusal)
    fails NameTaken {
  @declare(name, :drop(is_obsolete))
}

// Rewrites events with the help of an earlier one of the same entity. `fill` is given the event
// that's being carried, if any, and the event to rewrite, which it leaves alone by returning none.
// Then `memory` is shown the outcome, so a value that `fill` works out, such as a total, can be
// carried too.
pub fn Upgrades.carry(
  edit self,
  name: Str,
  take memory: fn(Event) -> Memory,
  take fill: fn(Event?, Event) -> Event? fails Refusal,
) fails NameTaken {
  @declare(name, :carry(memory, fill))
}

// Combines several events of one entity into one, which takes the place of the first. An event for
// which `starts` is true opens a combination. `join` is then given the parts so far and each later
// event of that entity, until it returns the combined event, or the combination falls back.
pub fn Upgrades.combine(
  edit self,
  name: Str,
  take starts: fn(Event) -> Bool,
  take join: fn([Event], Event) -> Join<Event> fails Refusal,
  take fallback: Fallback<Event>? = none,
) fails NameTaken {
  @declare(name, :combine(starts, join, fallback))
}

fn Upgrades.declare(edit self, name: Str, take action: Action<Event>) fails NameTaken {
  claim fails == any upgrade in old @list { upgrade.name == name }
  claim if fails taken {
    taken.name == name and identical(self, old self)
  } else {
    identical(@list, old @list + [Upgrade { name, action: old action }])
  }

  if @list.any(upgrade => upgrade.name == name) { fail NameTaken { name } }
  @list.push(Upgrade { name, action })
}

// Says of each upgrade whether it's one that holds combinations.
internal fn Upgrades.combines(self) -> List<Bool> {
  @list.map(upgrade => upgrade.action is :combine(_, _, _))
}

internal fn Upgrades.fallback_at(self, stage: Int) -> read Fallback<Event>? {
  :combine(_, _, some(fallback)) = (try @list.get(stage)).action else return none
  fallback
}

internal fn Upgrades.has_fallbacks(self) -> Bool {
  @list.any(upgrade => upgrade.action is :combine(_, _, some(_)))
}

// Describes each upgrade by its kind and its name, which is how a checkpoint recognizes the list.
internal fn Upgrades.labels(self) -> List<Text> {
  @list.map(upgrade => "{upgrade.action.kind()} {upgrade.name}")
}

// Whether what it makes of an event can depend on the ones before.
internal fn Upgrade.needs_earlier_events(self) -> Bool {
  @action is :carry(_, _) | :combine(_, _, _)
}

fn Action.kind(self) -> Str {
  match self {
    :rewrite(_) => "rewrite"
    :split(_) => "split"
    :drop(_) => "drop"
    :carry(_, _) => "carry"
    :combine(_, _, _) => "combine"
  }
}

// Whether there's a map of carried values for each upgrade, and only a carry's has any.
internal spec fn Upgrades.could_carry(self, carried: [Map<Text, Event>]) -> Bool {
  carried.size == @list.size
    and every stage, values in carried { values.size == 0 or @list[stage].action is :carry(_, _) }
}

// The upgrade drops this event, or splits it into nothing.
internal spec fn Action.discards(self, event: Event) -> Bool {
  match self {
    :drop(is_obsolete) => is_obsolete(event) returns true
    :split(split) => split(event) returns some([])
    else => false
  }
}

// The list as it was when it had only this many upgrades.
internal spec fn Upgrades.leading(self, count: Int) -> Upgrades<Event> {
  Upgrades { ..self, list: @list[..count.clamp(0, @list.size)] }
}

internal spec fn Upgrades.discards_nothing(self) -> Bool {
  every upgrade in @list {
    every event: Event { not upgrade.action.discards(event) }
  }
}
