// What the importers share. Each prints what it would save, or resumes from its argument.

import bytes { Anywhere, Bytes }
import codec
import json { Json }
import scope/upgrader { Checkpoint, Reader, Stored, Upgrades }

pub type Event = paid(Int) | voucher

pub Event is Json, Bytes

fn accepts_all<E: Owned>(_event: E) -> Bool { true }

pub fn no_upgrades<E: Owned>() -> Upgrades<E> { Upgrades<E>.new(accepts_all<E>) }

// Returns the checkpoint of a reader that has been pushed this event of Ann's, and hasn't read it.
pub fn unread<E: Owned + Copy>(event: E) -> Checkpoint<E> {
  var reader = Reader.new(no_upgrades<E>())
  reader.push(Stored { position: 1, entity: "ann", event })
  reader.checkpoint()
}

pub fn print_rest<E: Owned + Copy + Shown>(checkpoint: Checkpoint<E>) {
  var reader = Reader.resume(no_upgrades<E>(), checkpoint)
  while reader.next() is some(each) { Console.print("{each.entity} {each.event} {each.sources}") }
}

pub fn to_hex<T: Bytes<Anywhere>>(value: T) -> Text { codec.hex(bytes.encode(value)) }

pub fn from_hex<T: Bytes<Anywhere> + Owned>(hex: Str) -> T {
  bytes.try_decode<T>(codec.from_hex(hex) else panic("it's hex")) else panic("it reads back")
}
