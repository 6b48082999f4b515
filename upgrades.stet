// The list of upgrades that a user declares.

// An upgrade's function fails with this if it can't make sense of an event.
pub data Refusal { reason: Text }

internal type Action<Event: Owned> =
  | rewrite(fn(Event) -> Event? fails Refusal)
  | split(fn(Event) -> List<Event>? fails Refusal)
  | drop(fn(Event) -> Bool fails Refusal)

internal data Upgrade<Event: Owned> { name: Text, action: Action<Event> }

// Every event passes through each upgrade once, in the order that they were declared, so an upgrade
// sees what the earlier ones made. `Event` is one type that can hold every format, old and new.
pub type Upgrades<Event: Owned> {
  internal is_current: fn(Event) -> Bool,
  internal list: List<Upgrade<Event>>,
}

// `is_current` says whether an event is in a format that the program still uses.
pub fn Upgrades.new(take is_current: fn(Event) -> Bool) -> Upgrades<Event> {
  Upgrades { is_current, list: [] }
}

// Replaces an event with the one that `rewrite` returns, or leaves it alone if that's none.
pub fn Upgrades.rewrite(edit self, name: Str, take rewrite: fn(Event) -> Event? fails Refusal) {
  @list.push(Upgrade { name, action: :rewrite(rewrite) })
}

// Replaces an event with those that `split` returns, or leaves it alone if that's none.
pub fn Upgrades.split(edit self, name: Str, take split: fn(Event) -> List<Event>? fails Refusal) {
  @list.push(Upgrade { name, action: :split(split) })
}

// Leaves out the events for which `is_obsolete` is true.
pub fn Upgrades.drop(edit self, name: Str, take is_obsolete: fn(Event) -> Bool fails Refusal) {
  @list.push(Upgrade { name, action: :drop(is_obsolete) })
}

// Describes each upgrade by its kind and its name, which is how a checkpoint recognizes the list.
internal fn Upgrades.labels(self) -> List<Text> {
  @list.map(upgrade => "{upgrade.action.kind()} {upgrade.name}")
}

fn Action.kind(self) -> Str {
  match self {
    :rewrite(_) => "rewrite"
    :split(_) => "split"
    :drop(_) => "drop"
  }
}
