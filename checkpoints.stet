// The saved forms of a checkpoint. Read this before you change anything that a checkpoint holds.
//
// A checkpoint saves the version of each record in the user's events, so that a later release can
// convert them. Earlier checkpoints didn't, unless they were in a store or in a record that says
// `is_saved`. Their events must never be taken for version 1, or they could be converted twice.
//
// | Form                               | How it's known               | What reads it     |
// |------------------------------------|------------------------------|-------------------|
// | JSON                               | Events are under "versioned" | Checkpoint        |
// | Earlier JSON                       | They aren't                  | Checkpoint        |
// | Bytes                              | The checkpoint is version 2  | Checkpoint        |
// | Earlier bytes                      | It's version 1               | EarlierCheckpoint |
// | A store's row, earlier or not      | It's always version 1        | Checkpoint        |
// | Bytes in a record with no is_saved | Nothing has a version        | Checkpoint        |
//
// Bytes get their versions from the Checkpoint's `is_saved`. Its version 2 has no `upgrade`, so
// that earlier bytes are refused and not misread. An EarlierCheckpoint doesn't say `is_saved`, so
// it reads their events as the current version. A store has always saved the versions, so there a
// Checkpoint stays at version 1, and old rows are still read.
//
// JSON can't use `is_saved`, which only counts on the outermost type, and would take earlier events
// for version 1. So the two fields that hold events are each wrapped in a Versioned
// (versions.stet). That's written as {"versioned": VALUE}, with the versions turned on inside. It
// reads a bare value too, with or without versions as the type around it says. In bytes it's just
// the value.
//
// These mustn't change:
// - The saved names, types and defaults of the fields here, and of those in Backlog, Pending,
//   Combination and Held. A Pool is saved as a plain list. To rename a field, keep its saved name
//   with `as`.
// - The fields of an EarlierCheckpoint, which gains none. It shares the types inside it.
// - The names and modules of all those types, of the alias Carried, and of Unfinished and Waiting,
//   which users may save too. After such a change, an importer's `stet check` stops until they
//   vouch for their old data.
// - The code in versions.stet, apart from its comments and local names, for the same reason.
// - No type in a checkpoint may write its own Bytes by hand, or a store can't hold it.
//
// tests/samples.tests has the saved samples, but no test here sees what an importer is asked. So
// have a small program save a checkpoint and run `stet accept`, and then `stet add` your changed
// package to it. Both that and its `stet check` have to pass.

part of upgrader

// All that a Reader needs in order to carry on, including the events that it has taken in and not
// yet emitted. It can be saved as JSON or as bytes if an Event can, and its events are then saved
// with their versions.
pub type Checkpoint<Event: Owned> {
  upgrades: List<Text>,
  backlog: Versioned<Backlog<Event>>,
  carried: Versioned<Carried<Event>>,
  emitted: Size,
  has_ended: Bool = false,
  unreached: Size? = none,    // See Agenda.
  is_outdated: Bool = false,  // This is about the front event. See Reader.
}

pub Checkpoint<Event: Json + Copy> is Json {
  carries = Event.unlined
  omits_defaults = true
}

pub Checkpoint<Event: Bytes<For> + Copy> is Bytes {
  carries = Event.unlined
  is_saved = true
  version = if bytes.Format<For>.medium.is_for_stores { 1 } else { 2 }
}

// Reads the bytes of a checkpoint from before those had versions, as they were read then.
pub type EarlierCheckpoint<Event: Owned> {
  upgrades: List<Text>,
  backlog: Backlog<Event>,
  carried: Carried<Event>,
  emitted: Size,
  has_ended: Bool = false,
  unreached: Size? = none,
}

pub EarlierCheckpoint<Event: Bytes<For> + Copy> is Bytes { carries = Event.unlined }

// Returns the checkpoint to resume from.
pub fn EarlierCheckpoint.into_checkpoint(take self) -> Checkpoint<Event> {
  EarlierCheckpoint { upgrades, backlog, carried, emitted, has_ended, unreached } = take self
  Checkpoint {
    upgrades,
    backlog: Versioned(backlog),
    carried: Versioned(carried),
    emitted,
    has_ended,
    unreached,
  }
}
