// Lemmas for the backlog's claims.

part of backlog

// A queue that starts with some items of one entity and stage has those, and then the rest's.
proof fn leading_items<Event: Owned>(
  queue: [Pending<Event>],
  owner: Str,
  at: Int,
  items: [Item<Event>],
  rest: [Pending<Event>],
) {
  require queue.size == items.size + rest.size and every i, pending in queue {
    if i < items.size {
      pending.entity == owner and pending.stage == at and identical(pending.item(), items[i])
    } else {
      identical(pending, rest[i - items.size])
    }
  }

  claim every entity: Text, stage: Int {
    others = items_at(rest, entity, stage)
    identical(
      items_at(queue, entity, stage),
      if entity == owner and stage == at { items + others } else { others },
    )
  }

  decreases items.size

  if items.size == 0 {
    prove identical(queue, rest)
  } else {
    leading_items(queue[1..], owner, at, items[1..], rest)
    prove identical(queue, [queue[0]] + queue[1..])
    prove identical(items, [items[0]] + items[1..])
  }
}

proof fn nothing_gathered<Event: Owned>(stack: [Combination<Event>], stage: Int) {
  require every each in stack { each.stage != stage }
  claim gathered_at(stack, stage) is none
}

proof fn one_ascending_order(a: [Int], b: [Int]) {
  require is_ascending(a), is_ascending(b)
  require (every source in a { b.has(source) }), every source in b { a.has(source) }
  claim a == b

  same_members_sorted(a, b, (x, y) => x < y)
}
