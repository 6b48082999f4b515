// Lemmas for the backlog's claims.

part of backlog

// A queue that starts with some items of one entity and stage has those, and then the rest's.
proof fn leading_items<Event: Owned>(
  queue: [Pending<Event>],
  owner: Str,
  at: Int,
  items: [Item<Event>],
  rest: [Pending<Event>],
) {
  require queue.size == items.size + rest.size and every i, pending in queue {
    if i < items.size {
      pending.entity == owner and pending.stage == at and identical(pending.item(), items[i])
    } else {
      identical(pending, rest[i - items.size])
    }
  }

  claim every entity: Text, stage: Int {
    others = items_at(rest, entity, stage)
    identical(
      items_at(queue, entity, stage),
      if entity == owner and stage == at { items + others } else { others },
    )
  }

  decreases items.size

  if items.size > 0 { leading_items(queue[1..], owner, at, items[1..], rest) }
}

proof fn one_ascending_order(a: [Int], b: [Int]) {
  require is_ascending(a), is_ascending(b)
  require (every source in a { b.has(source) }), every source in b { a.has(source) }
  claim a == b
}

// The front event is the first of its entity's at its upgrade, and none is queued for a later one.
pub proof fn Backlog.front_is_foremost(self) {
  require @queue.size > 0, @is_in_order()

  spec front = @queue[0]
  claim @queued(front.entity, front.stage).size > 0
    and identical(@queued(front.entity, front.stage)[0], front.item())
  claim every stage: Int {
    stage <= front.stage or @queued(front.entity, stage).size == 0
  }
}

// An entity has nothing gathered before its newest combination, and nothing queued after it.
pub proof fn Backlog.newest_is_first(self, entity: Str) {
  require @is_in_order()
  claim if @open.get(entity)?.last() is some(newest) {
    identical(@gathered(entity, newest.stage), newest.gathered()) and every stage: Int {
      (stage >= newest.stage or @gathered(entity, stage) is none)
        and (stage <= newest.stage or @queued(entity, stage).size == 0)
    }
  } else {
    every stage: Int { @gathered(entity, stage) is none }
  }
}

pub proof fn Backlog.queued_are_pending(self, entity: Str) {
  claim every stage: Int {
    every item in @queued(entity, stage) {
      any pending in @queue {
        pending.entity == entity and pending.sources[0] == item.place()
      }
    }
  }
}
