// Compares a Reader with a slow model, which has the whole stream at hand. The model takes one
// entity at a time, and runs each upgrade over all of its events before it starts on the next.
import random
import upgrader { Cause, Reader, Stored, StreamEnded, Stuck, Unfinished }
import ./generated {
  Backup, Entity, Event, History, Kind, Recipe, Rule, Rules, busy_history, busy_rules, fallen_back,
  filled, is_mostly_current, joined, memory, pieces, restarted, rewritten, stored_at, upgrades_of,
}

data Item { sources: List<Int>, event: Event }
data Leftover { upgrade: Text, sources: List<Int>, parts: List<Event>, waiting: List<Item> }

// One line of an entity's story. Upgrades only act on events, and let the other lines pass, except
// that the first one with an open combination answers an `abandon`. `reached` stands before each
// stored event, whoever's it is. It and `end` wait behind a combination, as events do.
type Line =
  | event(Item)
  | skipped(Item, Cause)
  | abandon
  | abandoned(Leftover)
  | reached(position: Int)
  | end

data Outcome { lines: List<Line>, leftovers: List<Leftover> }

// A rule never sees the lines that the user was told before it was declared. `told` counts those.
fn model(rules: [Rule], told: [Int], take lines: List<Line>) -> Outcome {
  var leftovers = List<Leftover>(), past = List<Line>()
  for index, rule in rules {
    while past.size < told[index] {
      line = lines.remove(0)
      if line is not :reached(_) | :end { past.push(line) }
    }

    name = "{index}"
    if rule.action is not :combine(_) { lines = lines.map(line => screened(line, rule, name)) }
    lines = match rule.action {
      :rewrite(from, to) => replace_all(lines, event => [rewritten(event, from, to) else event])
      :split(from, into) => replace_all(lines, event => pieces(event, from, into) else [event])
      :drop(kind) => replace_all(lines, event => if event.kind == kind { [] } else { [event] })
      :carry(remembered, forgotten) => carry_all(lines, remembered, forgotten)
      :combine(recipe) => combine_all(lines, rule, recipe, name, edit leftovers)
    }
  }

  lines = past + lines
  for edit line in lines {
    if line is :event(item) and not is_mostly_current(item.event) {
      line = :skipped(item, :not_current)
    }
  }

  Outcome { lines: lines.filter(line => line is not :reached(_) | :end), leftovers }
}

fn screened(line: Line, rule: Rule, upgrade: Str) -> Line {
  if line is :event(item) and rule.refuses(item.event) {
    return :skipped(item, :refused(upgrade, "{item.event.digest}"))
  }

  line
}

fn replace_all(lines: [Line], replacements: fn(Event) -> List<Event>) -> List<Line> {
  lines.flat_map(line => {
    :event(item) = line else return [line]
    replacements(item.event).map(event => Line.event(Item { ..item, event }))
  })
}

fn items_of(lines: [Line]) -> List<Item> {
  lines.filter_map(line => if line is :event(item) { some(item) } else { none })
}

// Looks back from each event for the last one that was remembered or forgotten.
fn carry_all(lines: [Line], remembered: Kind, forgotten: Kind) -> List<Line> {
  var done = List<Line>()
  for line in lines {
    events = items_of(done).map(each => each.event)
    last = events.last_where(each => memory(each, remembered, forgotten) != :keep)
    earlier: Event? = if last?.kind == remembered { last } else { none }
    done += replace_all([line], event => [filled(earlier, event) else event])
  }

  done
}

// Looks ahead from each first part for the others, and takes them out of the stream.
fn combine_all(
  take rest: List<Line>,
  rule: Rule,
  recipe: Recipe,
  upgrade: Str,
  edit leftovers: List<Leftover>,
) -> List<Line> {
  var done = List<Line>()
  while not rest.is_empty() {
    start = rest.remove(0)
    if not (start is :event(first) and first.event.kind == recipe.first) {
      done.push(start)
      continue
    }

    var parts = items_of([start]), combined: Event? = none, at = 0
    while combined is none and at < rest.size and rest[at] is not :abandon {
      if rest[at] is :reached(_) | :end {
        if recipe.backup is some(backup) and is_due(backup, parts[0], rest[at]) {
          combined = fallen_back(parts.map(part => part.event), backup.into)
        }

        at += 1
        continue
      }

      line = screened(rest[at], rule, upgrade)
      :event(item) = line else {
        rest.remove(at)
        done.push(line)
        continue
      }

      answer = joined(parts.map(part => part.event), item.event, recipe)
      if answer is :complete(event) | :ended(event) { combined = event }
      if answer is :part | :complete(_) {
        rest.remove(at)
        parts.push(item)
      } else {
        at += 1
      }
    }

    sources = Set.of(parts.flat_map(part => part.sources)).keys().sorted()
    event = combined else {
      events = parts.map(part => part.event)
      leftover = Leftover { upgrade, sources, parts: events, waiting: items_of(rest[..at]) }
      if at == rest.size {
        leftovers.push(leftover)
        break
      }

      rest.remove(at)
      done.push(:abandoned(leftover))
      continue
    }

    done.push(:event(Item { sources, event }))
  }

  done
}

fn is_due(backup: Backup, first: Item, line: Line) -> Bool {
  :reached(position) = line else return line is :end
  backup.limit is some(limit) and position > first.sources[0] + limit
}

fn leftover_of(unfinished: Unfinished<Event>) -> Leftover {
  Leftover {
    upgrade: unfinished.upgrade,
    sources: unfinished.sources,
    parts: unfinished.parts,
    waiting: unfinished.waiting.map(held => Item { sources: held.sources, event: held.event }),
  }
}

// Each split can triple the stream.
const most_rules = 7

// A real reader, with what each entity has been given and has got back.
type Trial {
  reader: Reader<Event>,
  rules: List<Rule> = [],
  declared_at: List<Int> = [],  // For each rule, the size that `got` had.
  given: List<(Text, Line)> = [],
  got: List<(Text, Line)> = [],
  emitted: Int = 0,
  has_ended: Bool = false,
}

fn Trial.push(edit self, stored: Stored<Event>) {
  if @has_ended {
    expect @reader.push(stored) fails StreamEnded { .. }
    return
  }

  @reader.push(stored)
  for entity in Entity.all { @given.push((entity.name, :reached(stored.position))) }
  @given.push((stored.entity, :event(Item { sources: [stored.position], event: stored.event })))
}

fn Trial.end(edit self) {
  @reader.end()
  @has_ended = true
  for entity in Entity.all { @given.push((entity.name, :end)) }
}

fn Trial.add(edit self, rule: Rule, as_json: Bool) {
  if @rules.size == most_rules { return }
  if @emitted > 0 and rule.action is :carry(_, _) | :combine(_) {
    expect restarted(@reader, @rules + [rule], as_json, is_mostly_current) fails :missed_events(
      name
    ) and name == "{@rules.size}"
    return
  }

  @rules.push(rule)
  @declared_at.push(@got.size)
  @reader = restarted(@reader, @rules, as_json, is_mostly_current)
}

// Runs the upgrades until an event is ready or stuck, and leaves it there.
fn Trial.look_ahead(edit self) {
  expect @reader.skip(Stuck { entity: "nobody", sources: [], cause: :not_current }) is none
}

// Takes the next event, or skips the one that's stuck. Returns false if there's neither.
fn Trial.read(edit self) -> Bool {
  answer = @reader.next() catch stuck {
    event = @reader.skip(stuck) else panic("it was stuck")
    @got.push((stuck.entity, :skipped(Item { sources: stuck.sources, event }, stuck.cause)))
    return true
  }

  upgraded = answer else return false
  expect upgraded.number == @emitted
  @emitted += 1
  @got.push((upgraded.entity, :event(Item { sources: upgraded.sources, event: upgraded.event })))
  true
}

fn Trial.drain(edit self) {
  while @read() {}
}

// The model doesn't know how far a lazy read has got, so this entity's events are read first. The
// other entity's may still be on their way, and then `abandon` has to wait for those too.
fn Trial.abandon(edit self, entity: Str) {
  while @has_more_for(entity) { _ = @read() }
  @reader.finish() catch incomplete {
    if incomplete is :unread { expect @reader.abandon(entity) fails :unread }
  }

  @drain()
  @given.push((entity, :abandon))
  @got.push(
    (
      entity,
      if @reader.abandon(entity) is some(given_up) {
        :abandoned(leftover_of(given_up))
      } else {
        :abandon
      },
    )
  )
}

fn Trial.has_more_for(self, entity: Str) -> Bool {
  var ahead = Trial { reader: @reader, emitted: @emitted }
  ahead.drain()
  ahead.got.any(each => each.0 == entity)
    or ahead.reader.unfinished().filter(each => each.entity == entity)
      != @reader.unfinished().filter(each => each.entity == entity)
}

fn lines_of(entity: Entity, all: [(Text, Line)]) -> List<Line> {
  all.filter(each => each.0 == entity.name).map(each => each.1)
}

type Step =
  | push(Entity, Kind)
  | read
  | drain
  | abandon(Entity)
  | restart
  | look_ahead
  | add(Rule, as_json: Bool)

// The stream is ended once the steps have been compared, and then `after_end` are too.
fn compare(rules: [Rule], steps: [Step], after_end: [Step] = []) {
  reader = Reader.new(upgrades_of(rules, is_mostly_current))
  var trial = Trial { reader, rules, declared_at: List.filled(rules.size, 0) }
  trial.take_steps(steps)
  expect_as_modeled(trial)
  trial.end()
  trial.take_steps(after_end)
  expect_as_modeled(trial)
}

fn Trial.take_steps(edit self, steps: [Step]) {
  for position, step in steps {
    match step {
      :push(entity, kind) => @push(stored_at(position, entity, kind))
      :read => _ = @read()
      :drain => @drain()
      :abandon(entity) => @abandon(entity.name)
      :restart =>
        @reader = Reader.resume(upgrades_of(@rules, is_mostly_current), @reader.checkpoint())
      :look_ahead => @look_ahead()
      :add(rule, as_json) => @add(rule, as_json)
    }
  }
}

fn expect_as_modeled(take trial: Trial) {
  trial.drain()
  for entity in Entity.all {
    unfinished = trial.reader.unfinished().filter(each => each.entity == entity.name)
    leftovers = unfinished.map(leftover_of).sorted_by(each => each.upgrade[..])
    told = trial.declared_at.map(size => lines_of(entity, trial.got[..size]).size)
    expect Outcome { lines: lines_of(entity, trial.got), leftovers }
      == model(trial.rules, told, lines_of(entity, trial.given))
  }
}

fn eager_steps(history: History) -> List<Step> {
  history.flat_map(((entity, kind)) => [Step.push(entity, kind), :drain])
}

test "each entity gets what the model gives it alone" (rules: Rules, history: History) {
  compare(rules, eager_steps(history))
}

test "so it does when combinations overlap and feed each other" (seed: u64) {
  has_fallbacks = each(false, true)
  var rng = random.new(seed)
  for _ in 0..20 {
    compare(busy_rules(edit rng, has_fallbacks), eager_steps(busy_history(edit rng)))
  }
}

test "so it does whenever the user reads, abandons, restarts or adds an upgrade" (
  rules: Rules,
  steps: List<Step>,
  after_end: List<Step>,
) {
  compare(rules, steps, after_end)
}

test "so it does when a busy read lags, abandons and restarts" (seed: u64) {
  has_fallbacks = each(false, true)
  var rng = random.new(seed)
  for _ in 0..10 {
    var steps = List<Step>()
    for (entity, kind) in busy_history(edit rng) {
      steps.push(:push(entity, kind))
      for _ in 0..rng.below(2) { steps.push(:read) }
      if rng.below(5) == 0 { steps.push(:abandon(Entity.all[rng.below(Entity.all.size)])) }
      if rng.below(5) == 0 { steps.push(:restart) }
    }

    compare(busy_rules(edit rng, has_fallbacks), steps, after_end: [
      :read,
      :restart,
      :abandon(:ann),
    ])
  }
}

test "so it does when upgrades are added to a busy read, even after its end" (seed: u64) {
  has_fallbacks = each(false, true)
  var rng = random.new(seed)
  for _ in 0..10 {
    var steps = List<Step>()
    for (entity, kind) in busy_history(edit rng) {
      steps.push(:push(entity, kind))
      for _ in 0..rng.below(3) { steps.push(:read) }
      if rng.below(8) == 0 { steps.push(:abandon(Entity.all[rng.below(Entity.all.size)])) }
      if rng.below(2) == 0 { steps.push(:look_ahead) }
    }

    added = busy_rules(edit rng, has_fallbacks: true)
    for rule in added[1..] {
      steps.insert(rng.below(steps.size + 1), :add(rule, rng.below(2) == 0))
    }

    rules = busy_rules(edit rng, has_fallbacks)
    compare(rules[..rng.below(4)], steps, after_end: [
      :read,
      :look_ahead,
      :add(added[0], rng.below(2) == 0),
    ])
  }
}
