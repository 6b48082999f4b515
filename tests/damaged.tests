// Tries checkpoints that no reader could have made.
import json
import upgrader { Checkpoint, Reader, Upgrades }
import ./kinds { any_event, declare_idle }

// The parts of a checkpoint, for two combines and then a carry.
data Saved {
  position: Text = `"position":9,`,
  queue: List<Text> = [],
  stack: List<Text> = [],  // These are ann's combinations.
  carried: Text = "[\{},\{},\{}]",
  emitted: Int = 0,
}

fn queued(sources: [Int], stage: Int = 0, entity: Str = "ann") -> Text {
  "\{\"entity\":\"{entity}\",\"sources\":{sources},\"event\":0,\"stage\":{stage}}"
}

fn combination(stage: Int, sources: [Int], waiting: [List<Int>] = []) -> Text {
  behind = waiting.map(each => "\{\"sources\":{each},\"event\":0}").join(",")
  "\{\"stage\":{stage},\"parts\":[0],\"sources\":{sources},\"waiting\":[{behind}]}"
}

// A test that calls this is run with the checkpoint's own list, and with two upgrades added.
fn resume(saved: Saved) {
  var upgrades = Upgrades<Int>.new(any_event<Int>)
  declare_idle(edit upgrades, :combine, "a")
  declare_idle(edit upgrades, :combine, "b")
  declare_idle(edit upgrades, :carry, "c")
  if each(false, true) {
    declare_idle(edit upgrades, :combine, "d")
    declare_idle(edit upgrades, :carry, "e")
  }

  open = if saved.stack.is_empty() { "" } else { "\"ann\":[{saved.stack.join(",")}]" }
  text = """
    \{"upgrades":["combine a","combine b","carry c"],
    "backlog":\{{saved.position}"queue":[{saved.queue.join(",")}],"open":\{{open}}},
    "carried":{saved.carried},"emitted":{saved.emitted}}
    """
  _ = Reader.resume(upgrades, json.decode<Checkpoint<Int>>(text))
}

test "a checkpoint is refused if it holds an event that the user would push again" {
  saved = each(
    Saved { queue: [queued([9])] },
    Saved { queue: [queued([1, 9], stage: 1)] },
    Saved { stack: [combination(0, [9])] },
    Saved { stack: [combination(0, [1, 9])] },
    Saved { stack: [combination(1, [1], [[9]])] },
    Saved { stack: [combination(1, [1], [[2, 9], [3]])] },
  )
  expect resume(saved) succeeds
  position = each("", `"position":null,`, `"position":8,`)
  expect resume(Saved { ..saved, position }) fails :damaged
}

test "a checkpoint with no position is refused if events had been emitted or carried" {
  position = each("", `"position":null,`)
  expect resume(Saved { position }) succeeds
  saved = each(Saved { emitted: 1 }, Saved { carried: `[{},{},{"ann":1}]` })
  resume(saved) catch :missed_events(upgrade) { expect saved.emitted == 1 and upgrade == "d" }
  expect resume(Saved { ..saved, position }) fails :damaged
}

test "a checkpoint is refused if an entity's queued events would come out of order" {
  bob = queued([8], entity: "bob")
  (first, second) = each((queued([6]), queued([7])), (queued([6], stage: 1), queued([6])))
  expect resume(Saved { queue: [first, bob, second] }) succeeds
  expect resume(Saved { queue: [second, bob, first] }) fails :damaged
}

test "a checkpoint is refused if an entity's combinations are out of order" {
  (older, newer) = (combination(1, [1], [[3]]), combination(0, [4], [[5], [6]]))
  expect resume(Saved { stack: [older, newer] }) succeeds
  stack: List<Text> = each(
    [newer, older],
    [older, combination(1, [4])],
    [older, combination(0, [2])],
    [older, combination(0, [4], [[6], [5]])],
    [older, combination(0, [5], [[4]])],
  )
  expect resume(Saved { stack }) fails :damaged
}

test "a checkpoint is refused if a queued event would overtake a combination" {
  stack: List<Text> = [combination(1, [1]), combination(0, [3], [[5]])]
  expect resume(Saved { stack, queue: [queued([6]), queued([2], 3, "bob")] }) succeeds
  early = each(queued([4]), queued([6], stage: 1))
  expect resume(Saved { stack, queue: [early] }) fails :damaged
}

test "a checkpoint is refused if an event's sources don't rise" {
  sources: List<Int> = each([2, 2], [3, 2])
  saved = each(
    Saved { queue: [queued(sources, stage: 1)] },
    Saved { stack: [combination(1, sources)] },
    Saved { stack: [combination(1, [1], [sources])] },
  )
  expect resume(saved) fails :damaged
}

test "a checkpoint is refused if it has a carried value for an upgrade that isn't a carry" {
  expect resume(Saved { carried: `[{},{"ann":1},{}]` }) fails :damaged
}

test "a checkpoint is refused if it only fits upgrades that it doesn't name" {
  saved = each(
    Saved { queue: [queued([1], stage: 4)] },
    Saved { queue: [queued([1], stage: 5)] },
    Saved { stack: [combination(3, [1])] },
    Saved { carried: `[{},{},{},{},{}]` },
    Saved { carried: `[{},{},{},{},{"ann":1}]` },
  )
  expect resume(saved) fails :damaged
}

test "a checkpoint is refused if it lacks the carried values of one of its own upgrades" {
  expect resume(Saved { carried: each("[]", `[{},{}]`) }) fails :damaged
}

test "a checkpoint that has an event with no sources can't be read" {
  expect resume(Saved { queue: [queued([])] }) fails json.Error { .. }
}

test "nor can one that has a combination with no sources" {
  expect resume(Saved { stack: [combination(0, [])] }) fails json.Error { .. }
}
