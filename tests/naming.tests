// A checkpoint knows an upgrade by its name, so no two may share one.
import upgrader { Memory, Reader, Stored, Upgrades }

type Event = currency(Text) | region(Text)

fn any_format(_event: Event) -> Bool { true }
fn fill_nothing(_earlier: Event?, _event: Event) -> Event? { none }

fn currencies(event: Event) -> Memory {
  if event is :currency(_) { :remember } else { :keep }
}

fn regions(event: Event) -> Memory {
  if event is :region(_) { :remember } else { :keep }
}

// Carries a currency and a region, and resumes with the two carries swapped.
fn resume_swapped(for_currency: Str, for_region: Str) {
  var upgrades = Upgrades<Event>.new(any_format), swapped = copy upgrades
  upgrades.carry(for_currency, currencies, fill_nothing)
  upgrades.carry(for_region, regions, fill_nothing)
  swapped.carry(for_region, regions, fill_nothing)
  swapped.carry(for_currency, currencies, fill_nothing)

  var reader = Reader.new(upgrades)
  reader.push(Stored { position: 1, entity: "ann", event: :currency("GBP") })
  reader.push(Stored { position: 2, entity: "ann", event: :region("north") })
  while reader.next() is not none {}
  _ = Reader.resume(swapped, reader.checkpoint())
}

test "two carries that are swapped never get each other's values" {
  expect resume_swapped("fill", "Fill") fails :other_upgrades(_, _)
  expect resume_swapped("fill", "fill") fails _
}
