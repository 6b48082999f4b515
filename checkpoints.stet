// The saved forms of a checkpoint. Read this before you change anything that a checkpoint holds.
//
// A checkpoint saves the version of each record in the user's events, so that a later release can
// convert them. Earlier checkpoints didn't, unless they were in a store or in a record that says
// `is_saved`. Their events must never be taken for version 1, or they could be converted twice.
//
// | Form                               | How it's known               | What reads it     |
// |------------------------------------|------------------------------|-------------------|
// | JSON                               | Events are under "versioned" | Checkpoint        |
// | Earlier JSON                       | They aren't                  | Checkpoint        |
// | Bytes                              | The checkpoint is version 2  | Checkpoint        |
// | Earlier bytes                      | It's version 1               | EarlierCheckpoint |
// | A store's row, earlier or not      | It's always version 1        | Checkpoint        |
// | Bytes in a record with no is_saved | Nothing has a version        | Checkpoint        |
//
// Bytes get their versions from the Checkpoint's `is_saved`. Its version 2 has no `upgrade`, so
// that earlier bytes are refused and not misread. An EarlierCheckpoint doesn't say `is_saved`, so
// it reads their events as the current version. A store has always saved the versions, so there a
// Checkpoint stays at version 1, and old rows are still read.
//
// JSON can't use `is_saved`, which only counts on the outermost type, and would take earlier events
// for version 1. So the two fields that hold events are each wrapped in a Versioned
// (versions.stet). That's written as {"versioned": VALUE}, with the versions turned on inside. It
// reads a bare value too, with or without versions as the type around it says. In bytes it's just
// the value.
//
// An importer's `stet accept` copies each declaration that its saved types, their conversions and
// their defaults reach. If one of those then differs, its build can stop until its author vouches
// for their old data, even though the same bytes are saved. So these mustn't change:
// - Checkpoint, EarlierCheckpoint and its `into_checkpoint`.
// - All that they hold: Carried, Backlog, Pending, Combination, Held, Sources, Pool with its `list`
//   and its stand-in, and the whole of versions.stet.
// - The other types that users can save: Stored, Upgraded, Unfinished, Waiting, Cause, Refusal,
//   Memory, Join and Limit.
// - What a conversion or a default needs to start a new read: Upgrades and its public methods,
//   Reader, `Reader.new` and `Reader.checkpoint`, with every type and function that those use.
//
// That covers their names and modules, their code, their trait lines, and a type's `where` and
// claims. Don't add, reorder or rename a field, even a private one, and even if `as` keeps its
// saved name. You can edit comments, local names and a function's claims, add a method, and move a
// declaration to another part of its module.
//
// test/importers.py is the trial, and `stet test --scripts` runs it. Its programs record their
// types with an earlier version, and then have to check, build and accept with this one.
// everything.stet reaches all of the above. A program that only saves a checkpoint shows much less,
// since Stet is stricter once there's a conversion.
//
// If a ticket does call for such a change, give importers their words in MANUAL.md. Every sample in
// tests/samples.tests still has to be read, and an EarlierCheckpoint gains no field. No type in a
// checkpoint may write its own Bytes by hand, or a store can't hold it.

part of upgrader

// All that a Reader needs in order to carry on, including the events that it has taken in and not
// yet emitted. It can be saved as JSON or as bytes if an Event can, and its events are then saved
// with their versions.
pub type Checkpoint<Event: Owned> {
  upgrades: List<Text>,
  backlog: Versioned<Backlog<Event>>,
  carried: Versioned<Carried<Event>>,
  emitted: Size,
  has_ended: Bool = false,
  unreached: Size? = none,    // See Agenda.
  is_outdated: Bool = false,  // This is about the front event. See Reader.
}

pub Checkpoint<Event: Json + Copy> is Json {
  carries = Event.unlined
  omits_defaults = true
}

pub Checkpoint<Event: Bytes<For> + Copy> is Bytes {
  carries = Event.unlined
  is_saved = true
  version = if bytes.Format<For>.medium.is_for_stores { 1 } else { 2 }
}

// Reads the bytes of a checkpoint from before those had versions, as they were read then.
pub type EarlierCheckpoint<Event: Owned> {
  upgrades: List<Text>,
  backlog: Backlog<Event>,
  carried: Carried<Event>,
  emitted: Size,
  has_ended: Bool = false,
  unreached: Size? = none,
}

pub EarlierCheckpoint<Event: Bytes<For> + Copy> is Bytes { carries = Event.unlined }

// Returns the checkpoint to resume from.
pub fn EarlierCheckpoint.into_checkpoint(take self) -> Checkpoint<Event> {
  EarlierCheckpoint { upgrades, backlog, carried, emitted, has_ended, unreached } = take self
  Checkpoint {
    upgrades,
    backlog: Versioned(backlog),
    carried: Versioned(carried),
    emitted,
    has_ended,
    unreached,
  }
}
