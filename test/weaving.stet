// Checks that combining two long runs takes about as long when their events alternate as when one
// run comes after the other.

import upgrader { Join, Reader, Stored, Upgrades }

type Side = left | right
type Event = opened(Side) | row(Side) | closed(Side) | run | both

fn is_both(event: Event) -> Bool { event is :both }
fn is_run(event: Event) -> Bool { event is :run }
fn opens(event: Event, side: Side) -> Bool { event == :opened(side) }

fn join_rows(_parts: [Event], next: Event, side: Side) -> Join<Event> {
  if next == :closed(side) { return :complete(:run) }
  if next == :row(side) { :part } else { :unrelated }
}

fn join_runs(_parts: [Event], _next: Event) -> Join<Event> { :complete(:both) }

fn time_to_read(rows: Int, side_at: fn(Int) -> Side) -> Duration {
  var upgrades = Upgrades<Event>.new(is_both)
  for side in Side.all {
    upgrades.combine(side.name, opens(_, side), join_rows(_, _, side))
  }

  upgrades.combine("runs", is_run, join_runs)
  events = Side.all.map(side => Event.opened(side))
    + List.filled_by(rows, at => Event.row(side_at(at)))
    + Side.all.map(side => Event.closed(side))

  start = Clock.monotonic()
  var reader = Reader.new(upgrades)
  for position, event in events { reader.push(Stored { position, entity: "ann", event }) }
  if reader.next()?.sources != List.filled_by(events.size, position => position) {
    panic("the combined event doesn't have every source")
  }

  reader.finish()
  Clock.monotonic() - start
}

fn main() {
  rows = 800_000
  apart = time_to_read(rows, at => if at < rows / 2 { :left } else { :right })
  woven = time_to_read(rows, at => if at % 2 == 0 { :left } else { :right })
  Console.print("{rows} rows take {apart.ms()} ms apart, and {woven.ms()} ms woven")
  if woven > apart * 10 + 2s { panic("weaving the runs made the read far slower") }
}
