// Compares a Reader with a slow model, which has the whole stream at hand. The model takes one
// entity at a time, and runs each upgrade over all of its events before it starts on the next.
import random
import upgrader { Reader, Stored, Upgraded }
import ./generated {
  Entity, Event, History, Kind, Recipe, Rule, Rules, always_current, busy_history, busy_rules,
  filled, joined, memory, pieces, rewritten, stream, upgrades_of,
}

data Item { sources: List<Int>, event: Event }
data Leftover { upgrade: Text, sources: List<Int>, parts: List<Event>, waiting: List<Item> }
data Outcome { items: List<Item>, leftovers: List<Leftover> = [] }

fn model(rules: [Rule], stored: [Stored<Event>]) -> Outcome {
  var items = stored.map(each => Item { sources: [each.position], event: each.event })
  var leftovers = List<Leftover>()
  for index, rule in rules {
    items = match rule {
      :rewrite(from, to) =>
        items.map(item => Item { ..item, event: rewritten(item.event, from, to) else item.event })
      :split(from, first, second) => items.flat_map(item => {
        (pieces(item.event, from, first, second) else [item.event]).map(event => Item {
          ..item,
          event,
        })
      })
      :drop(kind) => items.filter(item => item.event.kind != kind)
      :carry(remembered, forgotten) => carry_all(items, remembered, forgotten)
      :combine(recipe) => combine_all(items, recipe, "{index}", edit leftovers)
    }
  }

  Outcome { items, leftovers }
}

// Looks back from each event for the last one that was remembered or forgotten.
fn carry_all(items: [Item], remembered: Kind, forgotten: Kind) -> List<Item> {
  var done = List<Item>()
  for item in items {
    last =
      done.map(each => each.event).last_where(each => memory(each, remembered, forgotten) != :keep)
    earlier: Event? = if last?.kind == remembered { last } else { none }
    done.push(Item { ..item, event: filled(earlier, item.event) else item.event })
  }

  done
}

// Looks ahead from each first part for the others, and takes them out of the stream.
fn combine_all(
  take rest: List<Item>,
  recipe: Recipe,
  upgrade: Str,
  edit leftovers: List<Leftover>,
) -> List<Item> {
  var done = List<Item>()
  while not rest.is_empty() {
    first = rest.remove(0)
    if first.event.kind != recipe.first {
      done.push(first)
      continue
    }

    var parts: List<Item> = [first], combined: Event? = none, at = 0
    while combined is none and at < rest.size {
      answer = joined(parts.map(part => part.event), rest[at].event, recipe)
      if answer is :part | :complete(_) { parts.push(rest.remove(at)) } else { at += 1 }
      if answer is :complete(event) | :ended(event) { combined = event }
    }

    sources = Set.of(parts.flat_map(part => part.sources)).keys().sorted()
    event = combined else {
      leftovers.push(Leftover {
        upgrade,
        sources,
        parts: parts.map(part => part.event),
        waiting: rest,
      })

      break
    }

    done.push(Item { sources, event })
  }

  done
}

fn outcome_of(entity: Str, emitted: [Upgraded<Event>], reader: Reader<Event>) -> Outcome {
  items = emitted
    .filter(each => each.entity == entity)
    .map(each => Item { sources: each.sources, event: each.event })
  leftovers = reader.unfinished().filter(each => each.entity == entity).map(each => Leftover {
    upgrade: each.upgrade,
    sources: each.sources,
    parts: each.parts,
    waiting: each.waiting.map(held => Item { sources: held.sources, event: held.event }),
  })

  Outcome { items, leftovers: leftovers.sorted_by(each => each.upgrade[..]) }
}

fn compare(rules: [Rule], history: History) {
  var reader = Reader.new(upgrades_of(rules, always_current)), emitted = List<Upgraded<Event>>()
  for stored in stream(history) {
    reader.push(stored)
    while reader.next() is some(event) { emitted.push(event) }
  }

  for entity in Entity.all {
    own = stream(history).filter(each => each.entity == entity.name)
    expect outcome_of(entity.name, emitted, reader) == model(rules, own)
  }

  for index, each in emitted { expect each.number == index }
}

test "each entity gets what the model gives it alone" (rules: Rules, history: History) {
  compare(rules, history)
}

test "so it does when combinations overlap and feed each other" (seed: u64) {
  var rng = random.new(seed)
  for _ in 0..20 { compare(busy_rules(edit rng), busy_history(edit rng)) }
}
