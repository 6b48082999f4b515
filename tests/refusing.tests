import upgrader { Join, Reader, Refusal, Stored, Stuck, Upgrades }
import ./kinds { Kind, any_event, declare_picky }

type Event = first | good | bad | joined

fn is_bad(event: Event) -> Bool { event is :bad }
fn is_first(event: Event) -> Bool { event is :first }

fn join(_parts: [Event], next: Event) -> Join<Event> {
  if is_bad(next) { fail Refusal { reason: "it's bad" } }
  :ended(:joined)
}

// A combine can only refuse an event while it has a combination open.
fn picky(kind: Kind) -> Upgrades<Event> {
  var upgrades = Upgrades<Event>.new(any_event<Event>)
  if kind is :combine {
    upgrades.combine("picky", is_first, join)
  } else {
    declare_picky(edit upgrades, kind, "picky", is_bad)
  }

  upgrades
}

test "a refusal by any kind of upgrade lets that entity abandon, and no other" {
  var reader = Reader.new(picky(each(Kind.all)))
  reader.push(Stored { position: 1, entity: "ann", event: :first })
  _ = reader.next()
  reader.push(Stored { position: 2, entity: "ann", event: :bad })
  expect reader.next() fails Stuck { sources: [2], .. }
  expect reader.abandon("bob") fails :unread
  open = reader.unfinished()
  expect reader.abandon("ann") == open.last()
}

test "a refusal by any kind of upgrade stops the read until the event is skipped" {
  kind = each(Kind.all)
  var reader = Reader.new(picky(kind))
  reader.push(Stored { position: 1, entity: "ann", event: :first })
  reader.push(Stored { position: 2, entity: "ann", event: :bad })
  reader.push(Stored { position: 3, entity: "bob", event: :good })
  reader.push(Stored { position: 4, entity: "ann", event: :good })
  if kind != :combine { expect reader.next()?.event == :first }
  report = Stuck { entity: "ann", sources: [2], cause: :refused("picky", "it's bad") }
  for _ in 0..2 { expect reader.next() fails stuck and stuck == report }
  expect reader.finish() fails :unread
  expect reader.skip(report) == :bad
  expect reader.next()?.entity == "bob"
  if kind == :combine { expect reader.next()?.event == :joined }
  expect reader.next()?.event == :good
  reader.finish()
}
