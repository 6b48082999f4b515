// An upgrade of each kind that leaves events of any type alone.
import upgrader { Join, Memory, Refusal, Upgrades }

pub type Kind = rewrite | split | drop | carry | combine

// The carry remembers every event, and the combine never opens.
pub fn declare_idle<Event: Owned>(edit upgrades: Upgrades<Event>, kind: Kind, name: Str) {
  declare_picky(edit upgrades, kind, name, no_event<Event>)
}

// The same, but it refuses each bad event that it's shown.
pub fn declare_picky<Event: Owned>(
  edit upgrades: Upgrades<Event>,
  kind: Kind,
  name: Str,
  take is_bad: fn(Event) -> Bool,
) {
  picky = Picky { is_bad }
  match kind {
    :rewrite => upgrades.rewrite(name, rewrite_nothing(_, picky))
    :split => upgrades.split(name, split_nothing(_, picky))
    :drop => upgrades.drop(name, drop_nothing(_, picky))
    :carry => upgrades.carry(name, remember<Event>, fill_nothing(_, _, picky))
    :combine => upgrades.combine(name, no_event<Event>, never_joins<Event>)
  }
}

pub fn any_event<Event: Owned>(_event: Event) -> Bool { true }

fn no_event<Event: Owned>(_event: Event) -> Bool { false }

pub fn never_joins<Event: Owned>(_parts: [Event], _next: Event) -> Join<Event> { :unrelated }

fn remember<Event: Owned>(_event: Event) -> Memory { :remember }

type Picky<Event: Owned> { is_bad: fn(Event) -> Bool }

fn Picky.inspect(self, event: Event) {
  if @is_bad(event) { fail Refusal { reason: "it's bad" } }
}

fn rewrite_nothing<Event: Owned>(event: Event, picky: Picky<Event>) -> Event? {
  picky.inspect(event)
  none
}

fn split_nothing<Event: Owned>(event: Event, picky: Picky<Event>) -> List<Event>? {
  picky.inspect(event)
  none
}

fn drop_nothing<Event: Owned>(event: Event, picky: Picky<Event>) -> Bool {
  picky.inspect(event)
  false
}

fn fill_nothing<Event: Owned>(earlier: Event?, event: Event, picky: Picky<Event>) -> Event? {
  picky.inspect(event)
  if earlier is some(carried) and picky.is_bad(carried) { panic("a refused event was carried") }
  none
}
