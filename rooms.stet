// Decides when a queue or a map shrinks.
//
// Those keep their room as they empty, and so does each checkpoint's copy of them. They can't be
// asked how much room they have, so a function that changes their size is passed a Room too.

// Waiting until they're this many times too large saves a steady read from moving them all the
// time.
const slack = 8

// Room for this many entries isn't worth giving back.
const small = 32

// Stands for the most entries that there have been since the last shrinking.
pub type Room { most: Size }

// Returns the largest room that could have been left with this many entries. A checkpoint that was
// never saved has the room of the reader that it came from, but doesn't say how much that is.
pub fn Room.around(entries: Size) -> Room { Room { most: slack * entries } }

pub fn Room.grow_to(edit self, entries: Size) { @most = max(@most, entries) }

// Returns true if the room is mostly empty, and then counts on the caller to shrink to fit.
pub fn Room.trim_to(edit self, entries: Size) -> Bool {
  if @most <= small or entries > @most / slack { return false }
  @most = entries
  true
}
