// Combinations that fall back because the stream has ended.
import json
import upgrader { StreamEnded }
import ./restarting { Read }

test "the end completes the combinations that have a fallback, and the others are reported" {
  var read = Read.new(addresses: :until_the_end, names: :no_fallback)
  read.push([
    (1, "ann", :street("Elm")),
    (2, "ann", :street("Oak")),
    (100, "bob", :first_name("Bob")),
  ])
  expect read.lines() == []
  expect read.finish() == ["addresses ann [1]", "names bob [100]"]

  read.end()
  expect read.finish() fails :unread
  expect read.abandon("ann") fails :unread
  expect read.lines() == [`#0 ann [1] addressed("Elm, ?")`, `#1 ann [2] addressed("Oak, ?")`]
  expect read.finish() == ["names bob [100]"]

  saved = json.encode(read.reader.checkpoint())
  expect read.push([(101, "bob", :last_name("Lee"))]) fails StreamEnded { position: 101 }
  expect json.encode(read.reader.checkpoint()) == saved
  expect read.abandon("bob")?.parts == [:first_name("Bob")]
  expect read.finish() == []
}

test "nothing falls back at the end until everything has been read, and then the oldest first" {
  var read = Read.new(addresses: :until_the_end, names: :until_the_end)
  read.push([
    (1, "cy", :street("Ash")),
    (2, "bob", :first_name("Bob")),
    (3, "cy", :street("Oak")),
    (4, "ann", :street("Elm")),
    (5, "bob", :payment),
    (6, "ann", :town("York")),
  ])
  read.end()
  expect read.lines() == [
    `#0 ann [4, 6] addressed("Elm, York")`,
    `#1 cy [1] addressed("Ash, ?")`,
    `#2 bob [2] named("Bob ?")`,
    "#3 bob [5] payment",
    `#4 cy [3] addressed("Oak, ?")`,
  ]
}

test "at the end, a combination waits for a newer one that has no fallback to be abandoned" {
  var read = Read.new(addresses: :no_fallback, names: :until_the_end)
  read.push([(1, "ann", :first_name("Ann")), (2, "ann", :street("Elm"))])
  has_last_name = each(false, true)
  if has_last_name { read.push([(3, "ann", :last_name("Lee"))]) }
  read.end()
  expect read.lines() == []
  expect read.finish() == ["names ann [1]", "addresses ann [2]"]
  expect read.abandon("ann")?.sources == [2]
  expect read.abandon("ann") fails :unread
  expect read.lines()
    == [if has_last_name { `#0 ann [1, 3] named("Ann Lee")` } else { `#0 ann [1] named("Ann ?")` }]
}

test "an abandoned combination doesn't fall back" {
  var read = Read.new(addresses: :until_the_end, names: :until_the_end)
  read.push([(1, "ann", :street("Elm")), (2, "ann", :payment)])
  expect read.lines() == []
  expect read.abandon("ann")?.sources == [1]
  read.end()
  expect read.lines() == ["#0 ann [2] payment"]
  expect read.finish() == []
}

test "a fallback can be added or removed after the end" {
  var read = Read.new(addresses: :until_the_end, names: :no_fallback)
  read.push([(1, "ann", :street("Elm")), (2, "bob", :first_name("Bob"))])
  expect read.lines() == []
  read.end()
  read.change_fallbacks(addresses: :no_fallback, names: :until_the_end)
  expect read.lines() == [`#0 bob [2] named("Bob ?")`]
  expect read.finish() == ["addresses ann [1]"]
}
