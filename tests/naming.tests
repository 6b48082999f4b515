// A checkpoint knows an upgrade by its name, so no two may share one.
import upgrader { Memory, NameTaken, Reader, Stored, Upgrades }
import ./kinds { Kind, any_event, declare_idle }

type Event = currency(Text) | region(Text)

fn fill_nothing(_earlier: Event?, _event: Event) -> Event? { none }

fn currencies(event: Event) -> Memory {
  if event is :currency(_) { :remember } else { :keep }
}

fn regions(event: Event) -> Memory {
  if event is :region(_) { :remember } else { :keep }
}

// Carries a currency and a region, and resumes with the two carries swapped.
fn resume_swapped(for_currency: Str, for_region: Str) {
  var upgrades = Upgrades<Event>.new(any_event<Event>), swapped = copy upgrades
  upgrades.carry(for_currency, currencies, fill_nothing)
  upgrades.carry(for_region, regions, fill_nothing)
  swapped.carry(for_region, regions, fill_nothing)
  swapped.carry(for_currency, currencies, fill_nothing)

  var reader = Reader.new(upgrades)
  reader.push(Stored { position: 1, entity: "ann", event: :currency("GBP") })
  reader.push(Stored { position: 2, entity: "ann", event: :region("north") })
  while reader.next() is not none {}
  _ = Reader.resume(swapped, reader.checkpoint())
}

test "two carries that are swapped never get each other's values" {
  expect resume_swapped("fill", "Fill") fails :other_upgrades(_, _)
  expect resume_swapped("fill", "fill") fails NameTaken { name: "fill" }
}

test "a name that an upgrade of any kind has taken is refused, and nothing is added" {
  name = each("fill", "")
  var upgrades = Upgrades<Event>.new(any_event<Event>)
  declare_idle(edit upgrades, each(Kind.all), name)
  if each(false, true) { declare_idle(edit upgrades, :drop, "another") }
  before = copy upgrades
  expect declare_idle(edit upgrades, each(Kind.all), name) fails taken
    and taken == NameTaken { name }
  expect Reader.resume(upgrades, Reader.new(before).checkpoint()) succeeds
  expect Reader.resume(before, Reader.new(upgrades).checkpoint()) succeeds
}

test "names are compared exactly" {
  var upgrades = Upgrades<Event>.new(any_event<Event>)
  for name in ["fill", "Fill", "fill ", "fil", "carry fill"] {
    expect declare_idle(edit upgrades, :carry, name) succeeds
  }
}
