// Checks a backlog that was read from a checkpoint, in time that's proportional to its size.

part of backlog

// Whether the backlog could have come from a list of upgrades. `combines` says of each whether it's
// a combine.
pub fn Backlog.fits(self, combines: [Bool]) -> Bool {
  claim result == @is_within(combines)

  @queue.all(pending => pending.stage <= combines.size) and @open.all((_, stack) => {
    stack.size > 0 and stack.all(each => each.parts.size > 0 and combines.get(each.stage) == true)
  })
}

// Whether each entity's events are in order, and come from positions that won't be pushed again.
pub fn Backlog.is_orderly(self) -> Bool {
  claim result == (@is_in_order() and @has_read_all())

  // These name each source that `has_read_all` is about.
  prove every pending in @queue {
    every source in pending.sources { @holds(pending.entity, source) }
  }

  prove every entity, stack in @open {
    every combination in stack {
      (every source in combination.sources.list() { @holds(entity, source) })
        and every each in combination.waiting {
          every source in each.sources { @holds(entity, source) }
        }
    }
  }

  last = @position else return @queue.size == 0 and @open.all((_, stack) => stack.size == 0)
  is_orderly_queue(@queue, last)
    and @open.all((_, stack) => is_orderly_stack(stack, last))
    and @queue.all(pending => {
      newest = @open.get(pending.entity)?.last() else return true
      pending.stage <= newest.stage and newest.final_place() <= pending.sources[0]
    })
}

// Counts the events at the back of the queue that could be just as they were pushed.
pub fn Backlog.most_unreached(self) -> Size {
  claim every count: Size { @could_be_unreached(count) == (count <= result) }

  for at in reverse 0..@queue.size {
    is_rising = at == @queue.size - 1 or @queue[at].sources[0] < @queue[at + 1].sources[0]
    if @queue[at].stage > 0 or not is_rising { return @queue.size - 1 - at }
  }

  @queue.size
}

fn is_orderly_queue<Event: Owned>(queue: Deque<Pending<Event>>, last: Int) -> Bool {
  claim result == every j, later in queue {
    is_ascending_up_to(later.sources, last) and every i in 0..j { may_precede(queue[i], later) }
  }

  var latest = Map<Text, Int>()  // The index of each entity's latest event so far.
  for at, pending in queue {
    invariant every j in 0..at {
      is_ascending_up_to(queue[j].sources, last)
        and every i in 0..j { may_precede(queue[i], queue[j]) }
    }

    invariant every entity, i in latest { 0 <= i < at and queue[i].entity == entity }
    invariant every i in 0..at { latest.get(queue[i].entity) is some(j) and i <= j }

    // The pieces of a split share their sources, which only need checking once.
    is_checked = at > 0 and pending.sources == queue[at - 1].sources
    if not is_checked and not rises_up_to(pending.sources, last) { return false }
    if latest.put(pending.entity, at) is some(before) {
      earlier = queue[before]
      if pending.stage > earlier.stage or pending.sources[0] < earlier.sources[0] { return false }
    }
  }

  true
}

fn is_orderly_stack<Event: Owned>(stack: [Combination<Event>], last: Int) -> Bool {
  claim result == (is_stack_in_order(stack) and every each in stack { each.is_up_to(last) })

  for at, newer in stack {
    if not newer.is_orderly(last) { return false }
    if at == 0 { continue }
    older = stack[at - 1]
    if newer.stage >= older.stage or newer.sources.list()[0] < older.final_place() { return false }
  }

  true
}

fn Combination.is_orderly(self, last: Int) -> Bool {
  claim result == (@is_in_order() and @is_up_to(last))

  var place = @sources.list()[0]
  for at, each in @waiting {
    invariant place == if at == 0 { @sources.list()[0] } else { @waiting[at - 1].sources[0] }

    if at > 0 and each.sources == @waiting[at - 1].sources { continue }
    if not rises_up_to(each.sources, last) or each.sources[0] < place { return false }
    place = each.sources[0]
  }

  rises_up_to(@sources.list(), last)
}

fn Combination.final_place(self) -> Int { @waiting.last()?.sources[0] else @sources.list()[0] }

fn rises_up_to(sources: [Int], last: Int) -> Bool {
  require sources.size > 0
  claim result == is_ascending_up_to(sources, last)

  for at in 1..sources.size {
    if sources[at - 1] >= sources[at] { return false }
  }

  sources[sources.size - 1] <= last
}

spec fn is_ascending_up_to(sources: [Int], last: Int) -> Bool {
  is_ascending(sources) and every source in sources { source <= last }
}

spec fn Combination.is_up_to(self, last: Int) -> Bool {
  (every source in @sources.list() { source <= last }) and every each in @waiting {
    every source in each.sources { source <= last }
  }
}

spec fn may_precede<Event: Owned>(earlier: Pending<Event>, later: Pending<Event>) -> Bool {
  if earlier.entity == later.entity {
    later.stage <= earlier.stage and earlier.sources[0] <= later.sources[0]
  }
}
