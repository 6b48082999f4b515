// Tries generated reads that are restarted, get stuck and give up, in any order.
import json
import random
import upgrader { Reader, Stored, Stuck, Unfinished, Upgraded }
import ./generated {
  Entity, Event, History, Kind, Rule, Rules, always_current, busy_history, busy_rules,
  is_mostly_current, is_of, restarted, stored_at, stream, upgrades_of,
}

// Takes the next event, or skips the one that's stuck.
fn next_or_skip(edit reader: Reader<Event>) -> Answer {
  answer = take_step(edit reader, :next)
  if answer is :stuck(report) { take_step(edit reader, :skip(report)) } else { answer }
}

// Reads the part of the stream that the reader hasn't had yet.
fn read_on(
  take reader: Reader<Event>,
  history: History,
) -> (List<Answer>, List<Unfinished<Event>>) {
  for stored in stream(history) {
    if stored.position > (reader.position() else -1) { reader.push(stored) }
  }

  var answers = List<Answer>()
  loop {
    answer = next_or_skip(edit reader)
    if answer is :nothing { return (answers, reader.unfinished()) }
    answers.push(answer)
  }
}

test "a checkpoint from any point gives the rest of an uninterrupted read" (
  seed: u64,
  as_json: Bool,
) {
  var rng = random.new(seed)
  rules = busy_rules(edit rng, has_fallbacks: each(false, true))
  history = busy_history(edit rng)
  var reader = Reader.new(upgrades_of(rules, always_current)), seen = 0
  (all, unfinished) = read_on(reader, history)
  for stored in stream(history) {
    reader.push(stored)
    loop {
      resumed = restarted(reader, rules, as_json, always_current)
      expect read_on(resumed, history) == (copy all[seen..], unfinished)
      if next_or_skip(edit reader) is :nothing { break }
      seen += 1
    }
  }
}

fn unnumbered(answers: [Answer]) -> List<Answer> {
  answers.map(answer => {
    :emitted(event) = answer else return answer
    :emitted(Upgraded { ..event, number: 0 })
  })
}

// Counts the answers that these turn into once they've been through some more upgrades.
fn count_after(added: [Rule], answers: [Answer]) -> Int {
  var reader = Reader.new(upgrades_of(added, always_current)), skipped = 0
  for position, answer in answers {
    :emitted(Upgraded { entity, event, .. }) = answer else {
      skipped += 1
      continue
    }

    reader.push(Stored { position, entity, event })
  }

  skipped + read_on(reader, []).0.size
}

test "with upgrades added, it's refused or gives the rest of a read that had them all along" (
  seed: u64,
  as_json: Bool,
) {
  var rng = random.new(seed)
  own = busy_rules(edit rng, has_fallbacks: each(false, true)).first_items(rng.below(5))
  added = busy_rules(edit rng, has_fallbacks: true).first_items(1 + rng.below(2))
  history = busy_history(edit rng)
  (all, unfinished) = read_on(Reader.new(upgrades_of(own + added, always_current)), history)

  var reader = Reader.new(upgrades_of(own, always_current)), told = List<Answer>()
  for stored in stream(history) {
    reader.push(stored)
    for _ in 0..rng.below(3) {
      answer = next_or_skip(edit reader)
      if answer is not :nothing { told.push(answer) }
    }

    resumed = restarted(reader, own + added, as_json, always_current) catch :missed_events(_) {
      expect told.any(answer => answer is :emitted(_))
      expect added.any(rule => rule.action is :carry(_, _) | :combine(_))
      return
    }

    (rest, left_open) = read_on(resumed, history)
    expect unnumbered(rest) == unnumbered(all[count_after(added, told)..])
    expect left_open == unfinished
  }
}

type Step = push(Entity, Kind) | next | skip(Stuck) | abandon(Entity) | restart(as_json: Bool)

fn is_not_c(event: Event) -> Bool { not is_of(event, :c) }

// What a step told the user.
type Answer =
  | nothing
  | emitted(Upgraded<Event>)
  | stuck(Stuck)
  | skipped(Event)
  | abandoned(Unfinished<Event>)
  | unread

fn take_step(edit reader: Reader<Event>, step: Step) -> Answer {
  match step {
    :push(entity, kind) => {
      reader.push(stored_at((reader.position() else -1) + 1, entity, kind))
      :nothing
    }
    :next => {
      event = reader.next() catch stuck { return :stuck(stuck) }
      :emitted(event else return :nothing)
    }
    :skip(report) => :skipped(reader.skip(report) else return :nothing)
    :abandon(entity) => {
      given_up = reader.abandon(entity.name) catch _ { return :unread }
      :abandoned(given_up else return :nothing)
    }
    :restart(_) => :nothing
  }
}

test "restarts make no difference to any answer" (rules: Rules, steps: List<Step>) {
  var steady = Reader.new(upgrades_of(rules, is_not_c)), shaky = copy steady
  var latest: Stuck? = none
  for drawn in steps {
    // A report that's drawn at random would hardly ever match.
    step: Step = if drawn is :skip(_) and latest is some(report) { :skip(report) } else { drawn }
    if step is :restart(as_json) { shaky = restarted(shaky, rules, as_json, is_not_c) }
    answer = take_step(edit steady, step)
    if answer is :stuck(report) { latest = report }
    expect take_step(edit shaky, step) == answer
    expect shaky.unfinished() == steady.unfinished()
  }
}

// Takes the next event. If it's stuck, abandons a combination of its entity while later events are
// still on their way, or else skips it.
fn next_or_give_up(edit reader: Reader<Event>) -> Answer {
  answer = take_step(edit reader, :next)
  :stuck(report) = answer else return answer
  if reader.abandon(report.entity) is some(given_up) { return :abandoned(given_up) }
  expect reader.skip(report) is not none
  answer
}

test "events keep their order and none is lost, whenever a combination is abandoned" (seed: u64) {
  var rng = random.new(seed)
  rules = busy_rules(edit rng, has_fallbacks: each(false, true))
    .filter(rule => rule.action is not :drop(_) | :split(_, []))
  history = busy_history(edit rng)
  var reader = Reader.new(upgrades_of(rules, always_current)), answers = List<Answer>()
  for (entity, kind) in history {
    _ = take_step(edit reader, :push(entity, kind))
    for _ in 0..rng.below(4) { answers.push(next_or_give_up(edit reader)) }
    if rng.below(6) == 0 { answers.push(take_step(edit reader, :abandon(entity))) }
  }

  loop {
    answer = next_or_give_up(edit reader)
    answers.push(answer)
    if answer is not :nothing { continue }
    oldest = reader.unfinished().first() else break
    answers.push(:abandoned(reader.abandon(oldest.entity) else panic("it was reported")))
  }

  reader.finish()

  var accounted = Set<Int>(), latest = Map<Text, Int>()
  for answer in answers {
    if answer is :abandoned(combination) { accounted.extend(combination.sources) }
    if answer is :stuck(skipped) { accounted.extend(skipped.sources) }
    :emitted(event) = answer else continue
    expect event.sources.all(source => history[source].0.name == event.entity)
    expect event.sources[0] >= (latest.get(event.entity) else 0)
    latest[event.entity] = event.sources[0]
    accounted.extend(event.sources)
  }

  expect accounted.size == history.size
}

fn answer_to(take reader: Reader<Event>, step: Step) -> Answer { take_step(edit reader, step) }

fn has_unread(reader: Reader<Event>) -> Bool {
  reader.finish() catch incomplete { return incomplete is :unread }
  false
}

// Checks a skip or an abandon against what `next` and `finish` would say. `failed_on` is the entity
// that `next` has failed on, if nothing has been given up on since.
fn check_giving_up(reader: Reader<Event>, step: Step, failed_on: Text?) {
  ahead = answer_to(reader, :next)
  var after = copy reader
  answer = take_step(edit after, step)
  if step is :skip(report) {
    expect (answer is :skipped(_)) == (ahead == :stuck(report))
    if answer is :nothing { expect read_on(after, []) == read_on(reader, []) }
  }

  :abandon(entity) = step else return
  if not has_unread(reader) or failed_on == entity.name {
    expect answer is not :unread
    expect (answer is :abandoned(_)) == reader.unfinished().any(each => each.entity == entity.name)
  } else if not (ahead is :stuck(report) and report.entity == entity.name) {
    expect answer is :unread
  }

  if answer is :unread {
    expect json.encode(after.checkpoint()) == json.encode(reader.checkpoint())
  }
}

test "skip and abandon only give up when they may, at any point and after any restart" (seed: u64) {
  var rng = random.new(seed)
  rules = busy_rules(edit rng, has_fallbacks: each(false, true))
  var reader = Reader.new(upgrades_of(rules, is_mostly_current))
  var giving_up = Entity.all.map(entity => Step.abandon(entity)), failed_on: Text? = none
  for (entity, kind) in busy_history(edit rng) {
    for step in [Step.push(entity, kind), :next, :next].first_items(1 + rng.below(3)) {
      :stuck(report) = take_step(edit reader, step) else continue
      failed_on = report.entity
      giving_up.push_unique(:skip(report))
    }

    // This tries every report so far, most of which are stale.
    resumed = restarted(reader, rules, rng.below(2) == 0, is_mostly_current)
    for step in giving_up {
      check_giving_up(reader, step, failed_on)
      expect answer_to(resumed, step) == answer_to(reader, step)
    }

    step = if rng.below(3) == 0 { Step.abandon(entity) } else { giving_up[giving_up.size - 1] }
    if take_step(edit reader, step) is :skipped(_) | :abandoned(_) { failed_on = none }
  }
}

test "with upgrades added, skip and abandon answer as in a read that has so far said the same" (
  seed: u64,
  as_json: Bool,
) {
  var rng = random.new(seed)
  own = busy_rules(edit rng, has_fallbacks: each(false, true)).first_items(rng.below(4))
  longer = own + busy_rules(edit rng, has_fallbacks: true).first_items(1 + rng.below(2))
  var reader = Reader.new(upgrades_of(own, is_not_c))
  var steady = Reader.new(upgrades_of(longer, is_not_c))
  var giving_up = Entity.all.map(entity => Step.abandon(entity))
  for (entity, kind) in busy_history(edit rng) {
    for step in [Step.push(entity, kind), :next].first_items(1 + rng.below(2)) {
      answer = take_step(edit reader, step)
      if take_step(edit steady, step) != answer { return }
      if answer is :stuck(report) { giving_up.push_unique(:skip(report)) }
    }

    resumed = restarted(reader, longer, as_json, is_not_c) catch :missed_events(_) { return }
    for step in giving_up { expect answer_to(resumed, step) == answer_to(steady, step) }

    if answer_to(reader, :next) is :stuck(report) and rng.below(2) == 0 {
      // An added carry misses an event that's skipped, and is still accepted. See NOTES.md.
      is_carried = longer[own.size..].any(rule => rule.action is :carry(_, _))
      if is_carried and report.cause is :not_current { continue }
      if take_step(edit reader, :skip(report)) != take_step(edit steady, :skip(report)) { return }
    }
  }
}
