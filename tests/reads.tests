// Helpers that feed, read and save a reader, whatever its type of event.
import bytes { Anywhere, Bytes }
import json { Json }
import upgrader { Checkpoint, Reader, Stored, Stuck, Upgraded }

// Pushes one entity's events at the next positions, which start from 1.
pub fn store<Event: Owned + Copy>(edit reader: Reader<Event>, entity: Str, events: [Event]) {
  for event in events {
    reader.push(Stored { position: (reader.position() else 0) + 1, entity, event })
  }
}

// Takes the events that are ready. It fails if the read gets stuck.
pub fn drain<Event: Owned + Copy>(edit reader: Reader<Event>) -> List<Upgraded<Event>> {
  var events = List<Upgraded<Event>>()
  while reader.next() is some(event) { events.push(event) }
  events
}

// Returns what `next` fails with.
pub fn report_from<Event: Owned + Copy>(edit reader: Reader<Event>) -> Stuck {
  _ = reader.next() catch stuck { return stuck }
  panic("the read isn't stuck")
}

// Gives the answer of `next` as a line, such as "#0 ann [1] paid(5)" or "stuck ann [2]
// not_current".
pub fn next_line<Event: Owned + Copy + Shown>(edit reader: Reader<Event>) -> Text? {
  answer = reader.next() catch stuck { return "stuck {stuck.entity} {stuck.sources} {stuck.cause}" }

  Upgraded { number, entity, sources, event } = try answer
  "#{number} {entity} {sources} {event}"
}

// Reads until there's nothing more, or the read is stuck.
pub fn lines<Event: Owned + Copy + Shown>(edit reader: Reader<Event>) -> List<Text> {
  collect_lines(() => next_line(edit reader))
}

pub fn collect_lines<E>(next: fn() -> Text? fails E) -> List<Text> fails E {
  var all = List<Text>()
  while next() is some(line) {
    all.push(line)
    if line.starts_with("stuck") { break }
  }

  all
}

pub type Format = json | bytes

// Saves a checkpoint and loads it again, as a program that restarts would.
pub fn reloaded<Event: Owned + Copy + Json + Bytes<Anywhere>>(
  checkpoint: Checkpoint<Event>,
  format: Format = :json,
) -> Checkpoint<Event> {
  reloaded_as(checkpoint, format)
}

// Saves a value as one type, and loads it as another, as a later release would.
pub fn reloaded_as<From: Json + Bytes<Anywhere>, To: Json + Bytes<Anywhere> + Owned>(
  value: From,
  format: Format,
) -> To {
  match format {
    :json => json.decode<To>(json.encode(value))
    :bytes => bytes.try_decode<To>(bytes.encode(value)) else panic("it reads back")
  }
}
