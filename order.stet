// What it means for a backlog to be in order. An event's place in its entity's order is its first
// source.

part of backlog

// A change leaves the backlog in order, and brings back nothing that an entity had gone past.
pub spec fn keeps_order<Event: Owned>(before: Backlog<Event>, after: Backlog<Event>) -> Bool {
  if before.is_in_order() {
    after.is_in_order() and every entity: Text, place: Int {
      if before.has_passed(entity, place) { after.has_passed(entity, place) }
    }
  }
}

// None of the entity's events that are held, or are yet to be added, comes before this place.
pub spec fn Backlog.has_passed(self, entity: Str, place: Int) -> Bool {
  @has_read(place)
    and (every pending in @queue { pending.entity != entity or place <= pending.sources[0] })
    and if @open.get(entity) is some(stack) {
      every each in stack { place <= each.sources.list()[0] }
    }
}

// Each entity's events form one line, through its combinations from oldest to newest and then
// through the queue. Along that line, places never fall and stages never rise.
pub spec fn Backlog.is_in_order(self) -> Bool {
  @is_queue_in_order() and every entity, stack in @open {
    is_stack_in_order(stack) and every combination in stack {
      @has_read(combination.last_place()) and every pending in @queue {
        if pending.entity == entity {
          pending.stage <= combination.stage and combination.last_place() <= pending.sources[0]
        }
      }
    }
  }
}

// This many events at the back of the queue could be just as they were pushed.
pub spec fn Backlog.could_be_unreached(self, count: Int) -> Bool {
  opaque

  0 <= count <= @queue.size and every j in @queue.size - count..@queue.size {
    @queue[j].stage == 0
      and every i in @queue.size - count..j { @queue[i].sources[0] < @queue[j].sources[0] }
  }
}

// The stage and the first source of the entity's newest combination.
pub spec fn Backlog.head(self, entity: Str) -> (Int, Int)? {
  newest = try @open.get(entity)?.last()
  (newest.stage, newest.sources.list()[0])
}

pub spec fn keeps_heads<Event: Owned>(before: Backlog<Event>, after: Backlog<Event>) -> Bool {
  every entity: Text { after.head(entity) == before.head(entity) }
}

// A change leaves alone the events that are unreached, as long as there are at most this many.
pub spec fn keeps_unreached<Event: Owned>(
  before: Backlog<Event>,
  after: Backlog<Event>,
  most: Int,
) -> Bool {
  every count: Int {
    if count <= most and before.could_be_unreached(count) { after.could_be_unreached(count) }
  }
}

spec fn Backlog.is_queue_in_order(self) -> Bool {
  every j, later in @queue {
    is_ascending(later.sources) and @has_read(later.sources[0]) and every i in 0..j {
      if @queue[i].entity == later.entity {
        later.stage <= @queue[i].stage and @queue[i].sources[0] <= later.sources[0]
      }
    }
  }
}

spec fn is_stack_in_order<Event: Owned>(stack: [Combination<Event>]) -> Bool {
  every j, newer in stack {
    newer.is_in_order() and every i in 0..j {
      newer.stage < stack[i].stage and stack[i].last_place() <= newer.sources.list()[0]
    }
  }
}

spec fn Combination.is_in_order(self) -> Bool {
  is_ascending(@sources.list()) and every j, later in @waiting {
    is_ascending(later.sources)
      and @sources.list()[0] <= later.sources[0]
      and every i in 0..j { @waiting[i].sources[0] <= later.sources[0] }
  }
}

spec fn Combination.last_place(self) -> Int {
  if @waiting.last() is some(last) { last.sources[0] } else { @sources.list()[0] }
}

spec fn Backlog.has_read(self, place: Int) -> Bool { @position is some(last) and place <= last }

pub spec fn is_ascending(sources: [Int]) -> Bool {
  every j in 0..sources.size {
    every i in 0..j { sources[i] < sources[j] }
  }
}
