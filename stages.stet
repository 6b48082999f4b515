// Exactly what a backlog holds for one entity at one upgrade, event by event.

part of backlog

pub spec fn Backlog.queued(self, entity: Str, stage: Int) -> [Item<Event>] {
  items_at(@queue.items(), entity, stage)
}

pub spec fn Backlog.gathered(self, entity: Str, stage: Int) -> Gathered<Event>? {
  gathered_at(try @open.get(entity), stage)
}

pub spec fn Pending.item(self) -> Item<Event> { Item { sources: @sources.value, event: @event } }

pub spec fn Combination.gathered(self) -> Gathered<Event> {
  Gathered {
    parts: @parts,
    sources: @sources.list(),
    waiting: @waiting.map(each => Item { sources: each.sources.value, event: each.event }),
  }
}

// The front event has left the queue, and `out` is first in its entity's queue for the next
// upgrade. Every other queued event is where it was.
pub spec fn replaces_front<Event: Owned>(
  before: Backlog<Event>,
  after: Backlog<Event>,
  out: [Item<Event>],
) -> Bool {
  before.queue.size > 0 and every entity: Text, stage: Int {
    front = before.queue[0]
    was = before.queued(entity, stage)
    now = after.queued(entity, stage)
    if entity == front.entity and stage == front.stage {
      identical(was, [front.item()] + now)
    } else if entity == front.entity and stage == front.stage + 1 {
      identical(now, out + was)
    } else {
      identical(now, was)
    }
  }
}

// `again` is now first in one entity's queue for an upgrade, and `out` in its queue for the next.
pub spec fn puts_back<Event: Owned>(
  before: Backlog<Event>,
  after: Backlog<Event>,
  owner: Str,
  at: Int,
  again: [Item<Event>],
  out: [Item<Event>],
) -> Bool {
  every entity: Text, stage: Int {
    was = before.queued(entity, stage)
    now = after.queued(entity, stage)
    if entity == owner and stage == at {
      identical(now, again + was)
    } else if entity == owner and stage == at + 1 {
      identical(now, out + was)
    } else {
      identical(now, was)
    }
  }
}

// One entity's combination at one upgrade is now `open`, and every other is as it was.
pub spec fn regathers<Event: Owned>(
  before: Backlog<Event>,
  after: Backlog<Event>,
  owner: Str,
  at: Int,
  open: Gathered<Event>?,
) -> Bool {
  every entity: Text, stage: Int {
    identical(
      after.gathered(entity, stage),
      if entity == owner and stage == at { open } else { before.gathered(entity, stage) },
    )
  }
}

spec fn items_at<Event: Owned>(queue: [Pending<Event>], entity: Str, stage: Int) -> [Item<Event>] {
  opaque

  queue.filter(each => each.entity == entity and each.stage == stage).map(each => each.item())
}

spec fn gathered_at<Event: Owned>(stack: [Combination<Event>], stage: Int) -> Gathered<Event>? {
  claim if result is some(found) {
    any each in stack { each.stage == stage and identical(each.gathered(), found) }
  }

  newest = try stack.last()
  if newest.stage == stage {
    newest.gathered()
  } else {
    gathered_at(stack[..stack.size - 1], stage)
  }
}
