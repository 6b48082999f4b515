// Combinations that fall back because the read has passed their deadlines.
import upgrader { Limit, Stuck }
import ./restarting { Read }

test "a combination falls back when the read reaches anyone's event beyond its deadline" {
  var read = Read.new()
  read.push([(1, "ann", :street("Elm")), (2, "ann", :payment), (4, "bob", :payment)])
  expect read.lines() == ["#0 bob [4] payment"]
  expect read.finish() == ["addresses ann [1]"]
  read.push([(5, "bob", :payment)])
  expect read.lines()
    == [`#1 ann [1] addressed("Elm, ?")`, "#2 ann [2] payment", "#3 bob [5] payment"]
  expect read.finish() == []
}

test "a town at the deadline joins, and one beyond it doesn't" {
  var read = Read.new()
  read.push([
    (1, "ann", :street("Elm")),
    (2, "bob", :street("Oak")),
    (4, "ann", :town("York")),
    (6, "bob", :town("Bath")),
  ])
  expect read.lines() == [
    `#0 ann [1, 4] addressed("Elm, York")`,
    `#1 bob [2] addressed("Oak, ?")`,
    "stuck bob [6] not_current",
  ]
}

test "a deadline can be more than the largest position" {
  largest = Int.max_value()
  var read = Read.new(addresses: :limit(largest))
  read.push([(5, "ann", :street("Elm")), (largest, "ann", :town("York"))])
  expect read.lines() == ["#0 ann [5, {largest}] addressed(\"Elm, York\")"]
}

test "such deadlines keep their order at the end, and those with no limit go last" {
  largest = Int.max_value()
  var read = Read.new(addresses: each(:limit(largest), :until_the_end), names: :limit(largest - 2))
  read.push([(5, "ann", :street("Elm")), (6, "bob", :first_name("Bob"))])
  read.end()
  expect read.lines() == [`#0 bob [6] named("Bob ?")`, `#1 ann [5] addressed("Elm, ?")`]
}

test "the limit may be 0, and positions may be negative" {
  var read = Read.new(addresses: :limit(0), names: :limit(Int.max_value()))
  read.push([(Int.min_value(), "ann", :first_name("Ann")), (-2, "bob", :street("Oak"))])
  expect read.lines() == []
  read.push([(-1, "cy", :payment), (0, "cy", :payment)])
  expect read.lines() == [
    `#0 bob [-2] addressed("Oak, ?")`,
    "#1 cy [-1] payment",
    "#2 ann [{Int.min_value()}] named(\"Ann ?\")",
    "#3 cy [0] payment",
  ]
  expect Limit.of(-1) is none
}

test "an event that waited may combine in turn" {
  var read = Read.new()
  read.push([(1, "ann", :street("Elm")), (3, "ann", :street("Oak")), (6, "ann", :town("York"))])
  expect read.lines() == [`#0 ann [1] addressed("Elm, ?")`, `#1 ann [3, 6] addressed("Oak, York")`]
}

test "the earliest deadline goes first, then the older, each followed by what it held up" {
  var read = Read.new(names: :limit(1))
  read.push([
    (1, "ann", :street("Elm")),
    (2, "bob", :first_name("Bob")),
    (3, "cy", :first_name("Cy")),
    (4, "ann", :payment),
    (10, "dee", :payment),
  ])
  expect read.lines() == [
    `#0 bob [2] named("Bob ?")`,
    `#1 ann [1] addressed("Elm, ?")`,
    "#2 ann [4] payment",
    `#3 cy [3] named("Cy ?")`,
    "#4 dee [10] payment",
  ]
}

// Ann's name is past its deadline, and her last name waits behind a newer address.
fn name_behind_address(last_name_at: Int) -> Read {
  var read = Read.new(addresses: :limit(10), names: :limit(2))
  read.push([
    (1, "ann", :first_name("Ann")),
    (2, "ann", :street("Elm")),
    (last_name_at, "ann", :last_name("Lee")),
    (5, "bob", :payment),
  ])
  expect read.lines() == ["#0 bob [5] payment"]
  read
}

test "a combination waits for a newer one, and is then offered the events that were in time" {
  var read = name_behind_address(last_name_at: 3)
  read.push([(13, "bob", :payment)])
  expect read.lines()
    == [`#1 ann [1, 3] named("Ann Lee")`, `#2 ann [2] addressed("Elm, ?")`, "#3 bob [13] payment"]
}

test "it isn't offered those that were too late" {
  var read = name_behind_address(last_name_at: 4)
  read.push([(13, "bob", :payment)])
  expect read.lines()
    == [`#1 ann [1] named("Ann ?")`, `#2 ann [2] addressed("Elm, ?")`, "stuck ann [4] not_current"]
}

test "it needs no further push once the newer one is complete or abandoned" {
  var read = Read.new(addresses: :limit(10), names: :limit(2))
  read.push([(1, "ann", :first_name("Ann")), (2, "ann", :street("Elm")), (5, "bob", :payment)])
  expect read.lines() == ["#0 bob [5] payment"]
  if each(false, true) {
    read.push([(6, "ann", :town("York"))])
    expect read.lines() == [`#1 ann [1] named("Ann ?")`, `#2 ann [2, 6] addressed("Elm, York")`]
  } else {
    expect read.abandon("ann")?.sources == [2]
    expect read.finish() fails :unread
    expect read.abandon(each("ann", "bob")) fails :unread
    expect read.lines() == [`#1 ann [1] named("Ann ?")`]
  }
}

test "it doesn't wait for another that a late event would open" {
  var read = Read.new(addresses: :limit(10), names: :limit(2))
  read.push([
    (1, "ann", :first_name("Ann")),
    (2, "ann", :street("Elm")),
    (5, "ann", :street("Oak")),
    (13, "bob", :payment),
  ])
  expect read.lines()
    == [`#0 ann [1] named("Ann ?")`, `#1 ann [2] addressed("Elm, ?")`, "#2 bob [13] payment"]
  expect read.finish() == ["addresses ann [5]"]
}

test "pushing isn't reaching, even while the read is stuck" {
  var read = Read.new()
  read.push([
    (1, "ann", :street("Elm")),
    (2, "bob", :voucher),
    (3, "ann", :town("York")),
    (9, "bob", :payment),
  ])
  for _ in 0..2 { expect read.lines() == ["stuck bob [2] not_current"] }
  expect read.skip(Stuck { entity: "bob", sources: [2], cause: :not_current }) == :voucher
  expect read.lines() == [`#0 ann [1, 3] addressed("Elm, York")`, "#1 bob [9] payment"]
}

test "a late part that would be refused doesn't let its combination be abandoned" {
  var read = Read.new()
  read.push([(1, "ann", :street("Elm"))])
  expect read.lines() == []
  read.push([(5, "ann", :town(""))])
  expect read.abandon("ann") fails :unread
  expect read.lines() == [`#0 ann [1] addressed("Elm, ?")`, "stuck ann [5] not_current"]
}
