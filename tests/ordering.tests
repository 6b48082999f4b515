// Compares the order of all entities' events with a plain model, which follows each stored event to
// its end by recursion, and searches every combination for one that's due.
import random { Rng }
import upgrader { Reader, Stored, Upgraded }
import ./generated {
  Event, Rule, always_current, busy_history, busy_rules, fallen_back, joined, pieces, restarted,
  stream, upgrades_of, with_fallbacks,
}

data Item { entity: Text, sources: List<Int>, event: Event }
data Open { entity: Text, stage: Int, parts: List<Item>, waiting: List<Item> = [] }

// `open` has the combinations in the order that they were opened.
type Model {
  rules: List<Rule>,
  added_at: Map<Int, Int> = Map(),  // For each rule that was added, how many events had come out.
  open: List<Open> = [],
  out: List<Upgraded<Event>> = [],
}

// This is beyond every deadline, and the end is beyond this.
const no_deadline = 1_000_000

fn Model.deadline(self, open: Open) -> Int? {
  :combine(recipe) = @rules[open.stage].action else panic("only a combine has combinations")
  limit = (try recipe.backup).limit else return no_deadline
  open.parts[0].sources[0] + limit
}

fn Model.newest(self, entity: Str) -> Int? { @open.find_last_where(open => open.entity == entity) }

fn Model.is_due(self, at: Int, position: Int) -> Bool {
  @newest(@open[at].entity) == at and @deadline(@open[at]) is some(deadline) and deadline < position
}

fn Model.reach(edit self, position: Int) {
  loop {
    due = List.filled_by(@open.size, at => at).filter(at => @is_due(at, position))
    @fall_back(
      due.min_by(at => (@deadline(@open[at]) else 0, @open[at].parts[0].sources[0])) else return
    )
  }
}

fn Model.take_in(edit self, stored: Stored<Event>) {
  @reach(stored.position)
  @feed(Item { entity: stored.entity, sources: [stored.position], event: stored.event }, 0)
  @reach(stored.position)
}

fn Model.fall_back(edit self, at: Int) {
  :combine(recipe) = @rules[@open[at].stage].action else panic("only a combine has combinations")
  backup = recipe.backup else panic("it was due")
  @close(at, fallen_back(@open[at].parts.map(part => part.event), backup.into))
}

fn Model.close(edit self, at: Int, event: Event) {
  Open { entity, stage, parts, waiting } = @open.remove(at)
  sources = Set.of(parts.flat_map(part => part.sources)).keys().sorted()
  @feed(Item { entity, sources, event }, stage + 1)
  for item in waiting { @feed(item, stage) }
}

fn Model.feed(edit self, item: Item, stage: Int) {
  while @newest(item.entity) is some(at) and @is_due(at, item.sources[0]) { @fall_back(at) }

  Item { entity, sources, event } = item
  if stage == @rules.size or (@added_at.get(stage) is some(count) and @out.size < count) {
    @out.push(Upgraded { number: @out.size, entity, sources, event })
    return
  }

  rule = @rules[stage]
  if rule.action is :split(from, into) {
    for piece in pieces(event, from, into) else [event] {
      @feed(Item { ..item, event: piece }, stage + 1)
    }

    return
  }

  :combine(recipe) = rule.action else panic("the model only splits and combines")
  at = @open.find_where(open => open.entity == entity and open.stage == stage) else {
    if event.kind != recipe.first { return @feed(item, stage + 1) }
    @open.push(Open { entity, stage, parts: [item] })
    return
  }

  answer = joined(@open[at].parts.map(part => part.event), event, recipe)
  if answer is :part | :complete(_) {
    @open[at].parts.push(item)
  } else {
    @open[at].waiting.push(item)
  }

  if answer is :complete(combined) | :ended(combined) { @close(at, combined) }
}

fn modeled_rules(edit rng: Rng, has_fallbacks: Bool) -> List<Rule> {
  busy_rules(edit rng, has_fallbacks)
    .filter(rule => rule.action is :combine(_) | :split(_, _))
    .map(rule => Rule { ..rule, is_picky: false })
}

// Takes this many events, or as many as there are.
fn read(edit reader: Reader<Event>, edit out: List<Upgraded<Event>>, count: Int = Int.max_value()) {
  for _ in 0..count { out.push(reader.next() else return) }
}

test "the events, their order and their numbers don't depend on how the calls are mixed" (
  seed: u64,
) {
  var rng = random.new(seed)
  changes_fallbacks = each(false, true)
  for _ in 0..5 {
    rules = modeled_rules(edit rng, has_fallbacks: true)
    var model = Model { rules }, reader = Reader.new(upgrades_of(rules, always_current))
    var out = List<Upgraded<Event>>()
    eagerness = 1 + rng.below(4)
    for stored in stream(busy_history(edit rng)) {
      model.take_in(stored)
      reader.push(stored)
      for _ in 0..rng.below(eagerness) {
        read(edit reader, edit out, count: 1)
        if rng.below(4) == 0 {
          reader = restarted(reader, model.rules, rng.below(2) == 0, always_current)
        }
      }

      if changes_fallbacks and rng.below(8) == 0 {
        read(edit reader, edit out)
        expect out == model.out
        model.rules = with_fallbacks(rules, edit rng)
        model.reach(stored.position)
        reader = restarted(reader, model.rules, rng.below(2) == 0, always_current)
      }
    }

    if rng.below(2) == 0 {
      read(edit reader, edit out)
      expect out == model.out
    }

    model.reach(no_deadline + 1)
    reader.end()
    while reader.next() is some(event) {
      out.push(event)
      reader = restarted(reader, model.rules, rng.below(2) == 0, always_current)
    }

    expect out == model.out
    expect reader.unfinished().size == model.open.size
  }
}

test "an added upgrade meets just the events that haven't come out, and numbers go on" (seed: u64) {
  var rng = random.new(seed)
  has_fallbacks = each(false, true)
  for _ in 0..10 {
    var model = Model { rules: modeled_rules(edit rng, has_fallbacks).first_items(rng.below(4)) }
    var spare = modeled_rules(edit rng, has_fallbacks: true)
    var reader = Reader.new(upgrades_of(model.rules, always_current)), out = List<Upgraded<Event>>()
    history = stream(busy_history(edit rng))
    for stored in history {
      reader.push(stored)
      read(edit reader, edit out, count: rng.below(3))
      if rng.below(6) == 0 and spare.pop() is some(rule) {
        if out.size > 0 and rule.action is :combine(_) {
          expect restarted(reader, model.rules + [rule], true, always_current) fails :missed_events(
            _
          )
          continue
        }

        model.added_at[model.rules.size] = out.size
        model.rules.push(rule)
        reader = restarted(reader, model.rules, rng.below(2) == 0, always_current)
      }
    }

    reader.end()
    read(edit reader, edit out)
    for stored in history { model.take_in(stored) }
    model.reach(no_deadline + 1)
    expect out == model.out
    expect reader.unfinished().size == model.open.size
  }
}
