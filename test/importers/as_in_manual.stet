// Converts a record that held an earlier checkpoint, as MANUAL.md shows.

import bytes { Bytes }
import scope/upgrader { Checkpoint, EarlierCheckpoint }
import ./payments { Event, from_hex, print_rest, to_hex, unread }

data Progress { checkpoint: Checkpoint<Event> }
data ProgressV1 { checkpoint: EarlierCheckpoint<Event> }

Progress is Bytes {
  is_saved = true
  version = 2

  fn upgrade(take old: ProgressV1) -> Progress {
    Progress { checkpoint: old.checkpoint.into_checkpoint() }
  }
}

ProgressV1 is Bytes

fn main() {
  match Env.args() {
    [saved] => print_rest(from_hex<Progress>(saved).checkpoint)
    else => Console.print(to_hex(Progress { checkpoint: unread(Event.paid(5)) }))
  }
}
