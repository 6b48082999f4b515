// Its conversion adds a field of its own, and passes the checkpoint on untouched.

import bytes { Bytes }
import scope/upgrader { Checkpoint }
import ./payments { Event, from_hex, print_rest, to_hex, unread }

data Progress { checkpoint: Checkpoint<Event>, runs: Int }
data ProgressV1 { checkpoint: Checkpoint<Event> }

Progress is Bytes {
  is_saved = true
  version = 2

  fn upgrade(take old: ProgressV1) -> Progress { Progress { checkpoint: old.checkpoint, runs: 0 } }
}

ProgressV1 is Bytes

fn main() {
  match Env.args() {
    [saved] => print_rest(from_hex<Progress>(saved).checkpoint)
    else => Console.print(to_hex(Progress { checkpoint: unread(Event.paid(5)), runs: 1 }))
  }
}
