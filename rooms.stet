// Decides when a queue or a map shrinks.
//
// Those keep their room as they empty, and so does each checkpoint's copy of them. They can't be
// asked how much room they have, so a function that changes their size is passed a Room too.

// Waiting until they're this many times too large saves a steady read from moving them all the
// time.
const slack = 8

// Room for this many entries isn't worth giving back.
const small = 32

// Stands for the most entries that there have been since the last shrinking.
pub type Room = Size

// Returns the largest room that could have been left with this many entries. A checkpoint that was
// never saved has the room of the reader that it came from, but doesn't say how much that is.
pub fn around(entries: Size) -> Room { slack * entries }

pub fn grown(room: Room, entries: Size) -> Room { max(room, entries) }

// Whether it's time to shrink to fit, which leaves room for just the entries.
pub fn is_mostly_empty(room: Room, entries: Size) -> Bool {
  room > small and entries <= room / slack
}
