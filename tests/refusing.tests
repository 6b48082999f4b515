import upgrader { Join, Memory, Reader, Refusal, Stored, Stuck, Upgrades }

type Event = first | good | bad | joined

fn any_format(_event: Event) -> Bool { true }

fn inspect(event: Event) {
  if event is :bad { fail Refusal { reason: "it's bad" } }
}

fn rewrite_nothing(event: Event) -> Event? {
  inspect(event)
  none
}

fn split_nothing(event: Event) -> List<Event>? {
  inspect(event)
  none
}

fn drop_nothing(event: Event) -> Bool {
  inspect(event)
  false
}

fn remember(_event: Event) -> Memory { :remember }

fn fill_nothing(earlier: Event?, event: Event) -> Event? {
  inspect(event)
  if earlier == :bad { panic("a refused event was carried") }
  none
}

fn is_first(event: Event) -> Bool { event is :first }

fn join(_parts: [Event], next: Event) -> Join<Event> {
  inspect(next)
  :ended(:joined)
}

type Kind = rewrite | split | drop | carry | combine

fn picky(kind: Kind) -> Upgrades<Event> {
  var upgrades = Upgrades<Event>.new(any_format)
  match kind {
    :rewrite => upgrades.rewrite("picky", rewrite_nothing)
    :split => upgrades.split("picky", split_nothing)
    :drop => upgrades.drop("picky", drop_nothing)
    :carry => upgrades.carry("picky", remember, fill_nothing)
    :combine => upgrades.combine("picky", is_first, join)
  }

  upgrades
}

test "a refusal by any kind of upgrade lets that entity abandon, and no other" {
  var reader = Reader.new(picky(each(Kind.all)))
  reader.push(Stored { position: 1, entity: "ann", event: :first })
  _ = reader.next()
  reader.push(Stored { position: 2, entity: "ann", event: :bad })
  expect reader.next() fails Stuck { sources: [2], .. }
  expect reader.abandon("bob") fails :unread
  open = reader.unfinished()
  expect reader.abandon("ann") == open.last()
}

test "a refusal by any kind of upgrade stops the read until the event is skipped" {
  kind = each(Kind.all)
  var reader = Reader.new(picky(kind))
  reader.push(Stored { position: 1, entity: "ann", event: :first })
  reader.push(Stored { position: 2, entity: "ann", event: :bad })
  reader.push(Stored { position: 3, entity: "bob", event: :good })
  reader.push(Stored { position: 4, entity: "ann", event: :good })
  if kind != :combine { expect reader.next()?.event == :first }
  report = Stuck { entity: "ann", sources: [2], cause: :refused("picky", "it's bad") }
  for _ in 0..2 { expect reader.next() fails stuck and stuck == report }
  expect reader.finish() fails :unread
  expect reader.skip(report) == :bad
  expect reader.next()?.entity == "bob"
  if kind == :combine { expect reader.next()?.event == :joined }
  expect reader.next()?.event == :good
  reader.finish()
}
