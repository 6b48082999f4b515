// Reads large streams of awkward shapes, and prints how long each takes. A number on the command
// line sets their size.

import json { Json }
import upgrader {
  Checkpoint, Fallback, Join, Limit, Memory, Reader, Refusal, Stored, Unfinished, Upgrades,
}

type Event = noise | pair | old(Int) | first | part | last | new(Int)

Event is Json

fn main() {
  n = if Env.args() is [size] { size.to_int() else panic("give a number") } else { 200_000 }
  if n <= 0 or n % 5_000 != 0 { panic("give a multiple of 5000") }

  time_plain_reads(n)
  time_woven_runs(n * 4)
  time_limits(n * 5)
  time_added_upgrades(n * 5)
  time_checkpoints(n * 5)
  time_batches(n)
}

// Prints how long something has taken since `start`, and returns that. It panics if that's over the
// limit.
fn check_time(name: Str, start: MonotonicTime, limit: Duration? = none) -> ignorable Duration {
  taken = Clock.monotonic() - start
  Console.print("{name} in {taken.ms()} ms")
  if limit is some(most) and taken > most { panic("{name}: that's over the limit of {most}") }
  taken
}

// How many events have come out of a reader, and how many of those had fallen back.
type Counts { emitted: Int = 0, fallbacks: Int = 0 }

// Pushes `size` events, and takes those that are ready after each, from the one at `first_read` on.
// `event_at` gives each one's entity and contents.
fn read(
  upgrades: Upgrades<Event>,
  size: Int,
  event_at: fn(Int) -> (Int, Event),
  first_read: Int = 0,
  restart_at: Int? = none,
) -> (Reader<Event>, Counts) {
  var reader = Reader.new(upgrades), counts = Counts {}
  for position in 0..size {
    (entity, event) = event_at(position)
    reader.push(Stored { position, entity: "entity-{entity}", event })
    if position >= first_read { drain(edit reader, edit counts) }
    if position == restart_at { reader = restarted(reader, upgrades) }
  }

  (reader, counts)
}

inline fn drain(edit reader: Reader<Event>, edit counts: Counts) {
  while reader.next() is some(each) {
    counts.emitted += 1
    if each.event == fallen_back { counts.fallbacks += 1 }
  }
}

fn restarted(take reader: Reader<Event>, upgrades: Upgrades<Event>) -> Reader<Event> {
  saved = json.encode(reader.checkpoint())
  Reader.resume(upgrades, json.decode<Checkpoint<Event>>(saved))
}

// Returns an event of a stream that's one long combination.
fn between(at: Int, size: Int, middle: Event) -> Event {
  if at == 0 { :first } else if at == size - 1 { :last } else { middle }
}

// Plain reads.

fn time_plain_reads(n: Int) {
  cycle: List<Event> = [:first, :noise, :old(1), :pair, :last]
  read_plainly(
    "a thousand entities in turn",
    n,
    n / 5 * 2,
    at => (at % 1_000, cycle[at / 1_000 % 5]),
  )
  read_plainly(
    "every entity unfinished at once",
    n,
    n / 2,
    at => (at % (n / 2), if at < n / 2 { :first } else { :last }),
  )
  read_plainly("everything queued at once", n, n, at => (at % 1_000, :old(1)), first_read: n - 1)
  read_plainly("one entity held up throughout", n, n - 1, at => (0, between(at, n, :old(1))))
  read_plainly("one combination of everything", n, 1, at => (0, between(at, n, :pair)))

  // This is the slow shape, since an event waits behind each of the combinations in turn.
  depth = n.isqrt() * 4
  read_plainly(
    "overlapping combinations",
    depth * 2,
    depth,
    at => (0, if at < depth { :first } else { :last }),
  )
}

// Reads `size` events through every kind of upgrade, and restarts halfway.
fn read_plainly(
  name: Str,
  size: Int,
  expected: Int,
  event_at: fn(Int) -> (Int, Event),
  first_read: Int = 0,
) {
  start = Clock.monotonic()
  (reader, counts) = read(every_kind(), size, event_at, first_read, restart_at: size / 2)
  reader.finish()
  if counts.emitted != expected {
    panic("{name}: {counts.emitted} events came out, and not {expected}")
  }

  check_time("{name}: {size} events", start)
}

fn every_kind() -> Upgrades<Event> {
  var upgrades = Upgrades<Event>.new(is_new)
  upgrades.drop("noise", is_noise)
  upgrades.split("pairs", to_parts)
  upgrades.combine("runs", is_first, join)
  upgrades.rewrite("renewal", renewed)
  upgrades.carry("totals", remember, add_earlier)
  upgrades
}

// Long runs.

// Combining two long runs takes about as long when their events alternate as when one run comes
// after the other.
fn time_woven_runs(rows: Int) {
  apart =
    join_two_runs("runs that are apart", rows, at => if at < rows / 2 { :part } else { :noise })
  for width in [1, 30, 1_000] {
    _ = join_two_runs(
      "runs woven {width} at a time",
      rows,
      at => if at / width % 2 == 0 { :part } else { :noise },
      limit: apart * 10 + 2s,
    )
  }
}

// Gathers the parts into one run and the noise into another, and then combines the two.
fn join_two_runs(
  name: Str,
  rows: Int,
  row_at: fn(Int) -> Event,
  limit: Duration? = none,
) -> Duration {
  var upgrades = Upgrades<Event>.new(is_new)
  upgrades.combine("parts", is_first, join)
  upgrades.combine("noise", is_pair, join_noise)
  upgrades.combine("runs", is_old, join_runs)
  var events: List<Event> = [:first, :pair]
  for at in 0..rows { events.push(row_at(at)) }
  events += [:last, :pair]

  start = Clock.monotonic()
  var reader = Reader.new(upgrades)
  for position, event in events { reader.push(Stored { position, entity: "ann", event }) }
  if reader.next()?.sources != List.filled_by(events.size, position => position) {
    panic("the combined event doesn't have every source")
  }

  reader.finish()
  check_time("{name}: {rows} rows", start, limit)
}

// Limits.

// A tenth as many combinations as there are events are open throughout.
fn time_limits(size: Int) {
  open = size / 10
  read_to_end(
    "every combination falls back",
    size,
    open - 1,
    (size - open, open),
    at => (at, :first),
  )
  read_to_end("others come and go", size, size, (0, open), at => {
    if at < open { return (at, :first) }
    (open + at / 2, if at % 2 == 0 { :first } else { :last })
  })

  read_to_end("each overdue one waits for a newer one", size, size, (0, 2 * open), at => {
    if at >= 2 * open { return (at % (2 * open), :old(1)) }
    (at / 2, if at % 2 == 0 { :pair } else { :first })
  })
}

// Reads `size` events, restarts halfway, and ends the stream. `expected` says how many combinations
// fall back before the end, and how many at it.
fn read_to_end(
  name: Str,
  size: Int,
  limit: Limit,
  expected: (Int, Int),
  event_at: fn(Int) -> (Int, Event),
) {
  start = Clock.monotonic()
  var (reader, counts) = read(with_limits(limit), size, event_at, restart_at: size / 2)
  before_end = counts.fallbacks
  reader.end()
  drain(edit reader, edit counts)
  fallen = (before_end, counts.fallbacks - before_end)
  if fallen != expected { panic("{name}: {fallen} fell back, and not {expected}") }
  reader.finish()

  // This leaves room for a slow machine, but not for searching the combinations at each event.
  check_time("{name}: {size} events", start, limit: Duration.from_ms(size / 50) + 2s)
}

fn with_limits(limit: Limit) -> Upgrades<Event> {
  var upgrades = Upgrades<Event>.new(is_new)
  upgrades.combine("runs", is_first, join, Fallback { make: fall_back, limit })
  upgrades.combine("pairs", is_pair, join, Fallback { make: fall_back, limit: 1 })
  upgrades.rewrite("renewal", renewed)
  upgrades
}

// Added upgrades.

// A quarter of the events have opened combinations, a quarter wait behind those, and the rest are
// queued. Then two upgrades are added, without which none of them would be current.
fn time_added_upgrades(size: Int) {
  var upgrades = Upgrades<Event>.new(is_new)
  upgrades.combine("runs", is_first, join)
  var reader = Reader.new(upgrades), counts = Counts {}
  start = Clock.monotonic()
  quarter = size / 4
  for position in 0..size {
    event = [Event.first, :old(1), :last, :noise][position / quarter]
    reader.push(Stored { position, entity: "entity-{position % quarter}", event })
    if position < size / 2 { drain(edit reader, edit counts) }
  }

  if counts.emitted > 0 { panic("an event wasn't held up") }
  upgrades.drop("noise", is_noise)
  upgrades.rewrite("renewal", renewed)
  reader = restarted(reader, upgrades)
  drain(edit reader, edit counts)
  reader.finish()
  if counts.emitted != size / 2 {
    panic("{counts.emitted} events came out after upgrades were added")
  }

  check_time("upgrades are added: {size} events", start)
}

// Checkpoints of a reader that has caught up.

fn time_checkpoints(size: Int) {
  save_after("a long wait", size, at => (0, between(at, size, :new(1))))
  save_after("a long wait, beside an open combination", size + 1, at => {
    if at == 0 { (1, :first) } else { (0, between(at - 1, size, :new(1))) }
  })

  save_after("a long queue", size, _ => (0, :new(1)), first_read: size - 1)
  save_after(
    "many combinations",
    size * 3,
    at => (at % size, [Event.first, :last, :new(0)][at / size]),
  )
  save_after("many carried values", size * 2, at => (at % size, :new(1 - at / size)))
}

// Reads `size` events, and then saves a checkpoint after each of 2,000 more.
fn save_after(name: Str, size: Int, event_at: fn(Int) -> (Int, Event), first_read: Int = 0) {
  var upgrades = Upgrades<Event>.new(is_new)
  upgrades.carry("latest", forget_at_zero, fill_nothing)
  upgrades.combine("runs", is_first, join)
  upgrades.rewrite("renewal", renewed)
  var (reader, _) = read(upgrades, size, event_at, first_read)

  start = Clock.monotonic()
  for position in size..size + 2_000 {
    reader.push(Stored { position, entity: "entity-0", event: :new(1) })
    if reader.next() is none { panic("{name}: the event didn't come out") }
    if json.encode(reader.checkpoint()).size > 500 { panic("{name}: the checkpoint is large") }
  }

  check_time("2000 checkpoints after {name}", start, limit: 500ms)
}

// Batches that are gathered and split.

fn time_batches(rows: Int) {
  report_waiting_lines(rows)
  for step in [1, 3] {
    gather_invoice(rows, step, [], is_first)
    gather_invoice(rows, step, [:pair], is_pair)
  }
}

fn batch_limit(rows: Int) -> Duration { Duration.from_ms(rows / 100) }

fn report_waiting_lines(rows: Int) {
  start = Clock.monotonic()
  var (reader, upgrades) = batch_reader(rows, [:pair], 1, to_lines, is_pair)
  if reader.next() is not none { panic("a line wasn't held up") }
  checkpoint = reader.checkpoint()
  reader = Reader.resume(upgrades, checkpoint)

  var reports = List<Unfinished<Event>>()
  reader.finish() catch incomplete {
    if incomplete is :unfinished(all) { reports = copy all }
  }

  [report] = reports else panic("there wasn't one report")
  if reader.abandon("ann") != report { panic("abandon gave another report") }
  sources = List.filled_by(rows + 2, at => at + 2)
  if report.waiting.size != rows or report.waiting[rows - 1].sources.value != sources {
    panic("the report doesn't have the lines")
  }

  _ = Reader.resume(upgrades, reader.checkpoint())
  check_time("a report of waiting lines: {rows} rows", start, batch_limit(rows))
}

fn gather_invoice(rows: Int, step: Int, lead: [Event], take starts: fn(Event) -> Bool) {
  start = Clock.monotonic()
  var (reader, _) = batch_reader(rows, lead, step, to_document, starts)
  invoice = reader.next() else panic("there's no invoice")
  if invoice.sources != List.filled_by(lead.size + rows + 2, at => (at + 1) * step) {
    panic("the invoice doesn't have every source")
  }

  check_time(
    "an invoice with {lead.size} earlier parts and steps of {step}: {rows} rows",
    start,
    batch_limit(rows),
  )
}

// Ann stores `lead`, and then a batch that's gathered, split, and offered to one more combine.
// Another entity's positions come between her rows if `step` is more than 1.
fn batch_reader(
  rows: Int,
  lead: [Event],
  step: Int,
  take split: fn(Event) -> List<Event>? fails Refusal,
  take starts: fn(Event) -> Bool,
) -> (Reader<Event>, Upgrades<Event>) {
  var upgrades = Upgrades<Event>.new(is_new)
  upgrades.combine("batches", is_first, join)
  upgrades.split("rows", split)
  upgrades.combine("again", starts, join)
  upgrades.rewrite("renewal", renewed)
  var reader = Reader.new(upgrades)
  for at, event in lead + [Event.first] + List.filled(rows, Event.part) + [Event.last] {
    reader.push(Stored { position: (at + 1) * step, entity: "ann", event })
  }

  (reader, upgrades)
}

// The upgrades' functions.

fn is_new(event: Event) -> Bool { event is :new(_) }
fn is_old(event: Event) -> Bool { event is :old(_) }
fn is_noise(event: Event) -> Bool { event is :noise }
fn is_pair(event: Event) -> Bool { event is :pair }
fn is_first(event: Event) -> Bool { event is :first }

fn renewed(event: Event) -> Event? {
  if event is :old(n) { :new(n) } else { none }
}

fn to_parts(event: Event) -> List<Event>? {
  if event is :pair { [:part, :part] } else { none }
}

fn to_lines(event: Event) -> List<Event>? {
  :old(parts) = event else return none
  List.filled(parts - 2, Event.new(0))
}

fn to_document(event: Event) -> List<Event>? {
  :old(parts) = event else return none
  [Event.first] + List.filled(parts - 2, Event.part) + [Event.last]
}

fn remember(_event: Event) -> Memory { :remember }

fn forget_at_zero(event: Event) -> Memory {
  if event is :new(0) { :forget } else { :remember }
}

fn add_earlier(earlier: Event?, event: Event) -> Event? {
  (some(:new(total)), :new(n)) = (earlier, event) else return none
  :new(total + n)
}

fn fill_nothing(_earlier: Event?, _event: Event) -> Event? { none }

fn join(parts: [Event], next: Event) -> Join<Event> {
  match next {
    :part => :part
    :last => :complete(:old(parts.size + 1))
    else => :unrelated
  }
}

fn join_noise(_parts: [Event], next: Event) -> Join<Event> {
  if next is :noise { :part } else { :complete(:old(0)) }
}

fn join_runs(_parts: [Event], _next: Event) -> Join<Event> { :complete(:new(0)) }

const fallen_back = Event.new(-1)

fn fall_back(_parts: [Event]) -> Event { fallen_back }
