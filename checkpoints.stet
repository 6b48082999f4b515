// The types that a checkpoint is saved as, and read as.

part of upgrader

// All that a Reader needs in order to carry on, including the events that it has taken in and not
// yet emitted. It can be saved as JSON or as bytes if an Event can, and its events are then saved
// with their versions.
pub type Checkpoint<Event: Owned> {
  upgrades: List<Text>,
  backlog: Versioned<Backlog<Event>>,
  carried: Versioned<Carried<Event>>,
  emitted: Size,
  has_ended: Bool = false,
  unreached: Size? = none,           // See Agenda.
  is_stuck_on_format: Bool = false,  // See Reader.
}

pub Checkpoint<Event: Json + Copy> is Json {
  carries = Event.unlined
  omits_defaults = true
  is_stuck_on_format as "is_outdated"
}

pub Checkpoint<Event: Bytes<For> + Copy> is Bytes {
  carries = Event.unlined
  is_saved = true
  is_stuck_on_format as "is_outdated"

  // Version 1 has no `upgrade`, so it isn't read. It may have been saved by itself, and then its
  // events would all be taken for version 1 too. But a store has always saved their versions.
  version = if bytes.Format<For>.medium.is_for_stores { 1 } else { 2 }
}

// Reads the bytes of a checkpoint from before those had versions, as they were read then.
pub type EarlierCheckpoint<Event: Owned> {
  upgrades: List<Text>,
  backlog: Backlog<Event>,
  carried: Carried<Event>,
  emitted: Size,
  has_ended: Bool = false,
  unreached: Size? = none,
}

pub EarlierCheckpoint<Event: Bytes<For> + Copy> is Bytes { carries = Event.unlined }

// Returns the checkpoint to resume from.
pub fn EarlierCheckpoint.into_checkpoint(take self) -> Checkpoint<Event> {
  EarlierCheckpoint { upgrades, backlog, carried, emitted, has_ended, unreached } = take self
  Checkpoint {
    upgrades,
    backlog: Versioned(backlog),
    carried: Versioned(carried),
    emitted,
    has_ended,
    unreached,
  }
}
