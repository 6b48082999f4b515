// Converts its payments from dollars to cents, as well as a record that held an earlier checkpoint.

import bytes { Bytes }
import scope/upgrader { Checkpoint, EarlierCheckpoint }
import ./payments { from_hex, print_rest, to_hex, unread }

data Payment { cents: Int }
data PaymentV1 { dollars: u32 }

Payment is Bytes {
  version = 2

  fn upgrade(take old: PaymentV1) -> Payment { Payment { cents: Int(old.dollars) * 100 } }
}

PaymentV1 is Bytes

data Progress { checkpoint: Checkpoint<Payment> }
data ProgressV1 { checkpoint: EarlierCheckpoint<Payment> }

Progress is Bytes {
  is_saved = true
  version = 2

  fn upgrade(take old: ProgressV1) -> Progress {
    Progress { checkpoint: old.checkpoint.into_checkpoint() }
  }
}

ProgressV1 is Bytes

fn main() {
  match Env.args() {
    [saved] => print_rest(from_hex<Progress>(saved).checkpoint)
    else => Console.print(to_hex(Progress { checkpoint: unread(Payment { cents: 500 }) }))
  }
}
