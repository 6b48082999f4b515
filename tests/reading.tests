import upgrader { OutOfOrder, Reader, Stored, Stuck, Upgrades }
import ./reads { drain, lines, report_from }
import ./shop { Event, is_current, reader_of, shop_upgrades, to_cents }

test "events are rewritten, split, dropped or left alone" {
  var reader = reader_of([
    ("ann", :dollars(3)),
    ("bob", :ping),
    ("bob", :basket(["tea", "jam"])),
    ("ann", :paid(7)),
    ("ann", :basket([])),
  ])

  expect lines(edit reader) == [
    "#0 ann [1] paid(300)",
    `#1 bob [3] added("tea")`,
    `#2 bob [3] added("jam")`,
    "#3 ann [4] paid(7)",
  ]
  expect reader.position() == 5
}

test "the pieces of a split share a position, but not a number" {
  var reader = reader_of([("ann", :ping), ("ann", :basket(["tea", "jam"])), ("bob", :paid(1))])
  expect drain(edit reader).map(each => (each.number, each.sources[0])) == [(0, 2), (1, 2), (2, 3)]
}

fn in_two_payments(event: Event) -> List<Event>? {
  :dollars(dollars) = event else return none
  [:dollars(1), :dollars(dollars - 1)]
}

test "an upgrade sees what earlier ones made, but not what it made itself" {
  var upgrades = Upgrades<Event>.new(is_current)
  upgrades.split("deposits", in_two_payments)
  upgrades.rewrite("cents", to_cents)
  var reader = reader_of([("ann", :dollars(3))], upgrades)
  expect lines(edit reader) == ["#0 ann [1] paid(100)", "#1 ann [1] paid(200)"]
}

test "positions may start anywhere and have gaps, but have to rise" {
  var reader = Reader.new(shop_upgrades())
  expect reader.position() is none and reader.next() is none
  reader.push(Stored { position: Int.min_value(), entity: "ann", event: :paid(1) })
  reader.push(Stored { position: 9, entity: "ann", event: :paid(2) })
  position = each(9, 8)
  expect reader.push(Stored { position, entity: "bob", event: :paid(3) }) fails OutOfOrder {
    previous: 9,
    ..,
  }

  reader.push(Stored { position: Int.max_value(), entity: "ann", event: :paid(4) })
  expect drain(edit reader).map(each => each.event) == [:paid(1), :paid(2), :paid(4)]
}

test "an event that no upgrade brings up to date stops the read" {
  var reader = reader_of([("ann", :ping), ("ann", :paid(1))], Upgrades<Event>.new(is_current))
  for _ in 0..2 {
    expect reader.next() fails Stuck { entity: "ann", sources: [1], cause: :not_current }
  }
}

test "a refusal names the upgrade and the event, after the events before it are out" {
  var reader = reader_of([("ann", :paid(1)), ("bob", :dollars(Int.max_value()))])
  expect reader.next()?.event == :paid(1)
  for _ in 0..2 {
    message = "{reader.next()?.number else 0}" catch stuck { "{stuck}" }
    expect message == `the upgrade "cents" refused the event of bob from [2]: too many dollars`
  }
}

test "an event that's stuck can be skipped, and no other can" {
  var reader = reader_of([("ann", :dollars(Int.max_value())), ("ann", :dollars(2))])
  stuck = report_from(edit reader)
  expect reader.skip(stuck) == :dollars(Int.max_value())
  expect reader.skip(stuck) is none
  expect lines(edit reader) == ["#0 ann [2] paid(200)"]
  expect reader.skip(stuck) is none
}
