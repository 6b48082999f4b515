// Saves a checkpoint by itself, as JSON and as bytes, while its read is stuck on a voucher.

import json
import scope/upgrader { Checkpoint, Reader, Stored, Upgrades }
import ./payments { Event, from_hex, to_hex }

fn is_voucher(event: Event) -> Bool { event is :voucher }
fn is_current(event: Event) -> Bool { not is_voucher(event) }

fn stuck_on_voucher() -> Checkpoint<Event> {
  var reader = Reader.new(Upgrades<Event>.new(is_current))
  reader.push(Stored { position: 1, entity: "ann", event: :voucher })
  _ = reader.next() catch _ { return reader.checkpoint() }
  panic("the read isn't stuck")
}

fn finish_without_vouchers(checkpoint: Checkpoint<Event>) {
  var upgrades = Upgrades<Event>.new(is_current)
  upgrades.drop("vouchers", is_voucher)
  Reader.resume(upgrades, checkpoint).finish()
  Console.print("finished")
}

fn main() {
  if Env.args() is [as_json, as_hex] {
    finish_without_vouchers(json.decode_saved<Checkpoint<Event>>(as_json))
    finish_without_vouchers(from_hex<Checkpoint<Event>>(as_hex))
  } else {
    Console.print(json.encode(stuck_on_voucher()))
    Console.print(to_hex(stuck_on_voucher()))
  }
}
