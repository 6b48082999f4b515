// What a user is told when a call fails, or a combination is unfinished.

part of upgrader

// A stored event's position wasn't past that of the one before it.
pub data OutOfOrder { position: Int, previous: Int }

OutOfOrder is Shown {
  fn text(self) -> Text {
    "position {@position} doesn't come after position {@previous}"
  }
}

// An event was pushed after the end of the stream.
pub data StreamEnded { position: Int }

StreamEnded is Shown {
  fn text(self) -> Text {
    "position {@position} can't be pushed, since the stream has ended"
  }
}

// An event couldn't be upgraded.
pub data Stuck { entity: Text, sources: List<Int>, cause: Cause }
pub type Cause = refused(upgrade: Text, reason: Text) | not_current

Stuck is Shown {
  fn text(self) -> Text {
    subject = "the event of {@entity} from {@sources}"
    match @cause {
      :refused(upgrade, reason) => "the upgrade \"{upgrade}\" refused {subject}: {reason}"
      :not_current => "{subject} is still in an old format after the last upgrade"
    }
  }
}

// A combination that still lacks a part.
pub data Unfinished<Event: Owned> {
  upgrade: Text,
  entity: Text,
  sources: List<Int>,  // The positions of the stored events that its parts were made from.
  parts: List<Event>,
  waiting: List<Waiting<Event>>,  // The entity's other events that it's holding up.
}

// An event that's held up by a combination, as the upgrades before that one have left it. The
// pieces of a split share one list of sources, which is `sources.value`.
pub data Waiting<Event: Owned> { sources: Frozen<Sources>, event: Event }

// A read can't end here: either `next` hasn't yet returned none, or combinations are still open.
pub type Incomplete<Event: Owned> = unread | unfinished(List<Unfinished<Event>>)

Incomplete<Event> is Shown {
  fn text(self) -> Text {
    :unfinished(all) = self else return "some events were pushed and never read"
    each = all.map(one => "\"{one.upgrade}\" of {one.entity} from {one.sources}")
    "the stream ended in the middle of {each.join(", ")}"
  }
}

// A checkpoint can't be resumed.
pub type BadCheckpoint =
  | other_upgrades(saved: List<Text>, declared: List<Text>)
  | damaged
  | missed_events(upgrade: Text)  // This added carry or combine needs events that have come out.

BadCheckpoint is Shown {
  fn text(self) -> Text {
    match self {
      :other_upgrades(saved, given) => "the checkpoint is for the upgrades {saved}, not {given}"
      :damaged => "the checkpoint is damaged"
      :missed_events(upgrade) =>
        "the added upgrade \"{upgrade}\" has missed some events, so read from the start"
    }
  }
}

fn Reader.report(self, entity: Str, combination: Combination<Event>) -> Unfinished<Event> {
  Unfinished {
    upgrade: @upgrades.list[combination.stage].name,
    entity,
    sources: combination.sources.list(),
    parts: combination.parts,
    waiting: combination.waiting.map(each => Waiting { sources: each.sources, event: each.event }),
  }
}

fn Reader.stuck(self, take cause: Cause) -> Stuck {
  require @backlog.queue.size > 0

  front = @backlog.queue[0]
  Stuck { entity: front.entity, sources: front.sources.value, cause }
}
