// Keeps the events that have been read and not yet emitted, in the order that they have to leave.
// It knows nothing of what the upgrades do.

part checks, holdings, order, pools, stages, proofs/backlog

import bytes { Bytes }
import json { Json }
import ./meaning { Gathered, Item, union }
import ./rooms { Room }

// The positions of the stored events that an event was made from, in ascending order.
pub type Sources = List<Int> where it.size > 0

// An event on its way through the upgrades. `stage` is the index of the next one that it meets.
// The pieces of a split share one list of sources, which is long if the event was combined.
pub data Pending<Event: Owned> { entity: Text, sources: Frozen<Sources>, event: Event, stage: Size }

// The parts that the upgrade at `stage` has gathered for one entity, and that entity's other events
// that have reached the upgrade since.
pub data Combination<Event: Owned> {
  stage: Size,
  parts: List<Event>,
  sources: Pool,
  waiting: List<Held<Event>>,
}

// How a checkpoint saves an event that's held up. A report gives it as a `Waiting`. The two can't
// be one type, since users' saved data knows each by its name (checkpoints.stet).
pub data Held<Event: Owned> { sources: Frozen<Sources>, event: Event }

// Only the event at the front of the queue is worked on, so nothing overtakes it. Nor does any
// event get past a combination that its entity has open. So each entity's combinations form a
// stack: a newer one is at an earlier stage, and only the newest can be reached.
pub type Backlog<Event: Owned> {
  pub readonly position: Int?,  // The position of the last stored event that was added.
  pub readonly queue: Deque<Pending<Event>>,
  pub readonly open: Map<Text, List<Combination<Event>>>,
}

pub Backlog<Event: Json + Copy> is Json { carries = Event.unlined }
pub Backlog<Event: Bytes<For> + Copy> is Bytes { carries = Event.unlined }

pub fn Backlog.new() -> Backlog<Event> { Backlog { position: none, queue: Deque(), open: Map() } }

// How many events are queued, and entities have combinations open.
pub fn Backlog.entries(self) -> Size { @queue.size + @open.size }

// Shrinks the queue and the map if they're mostly empty, and returns their room. Every event comes
// this way and through `add`, and returning the room is quicker than editing it.
pub fn Backlog.trim(edit self, room: Room) -> Room {
  claim @is_same_as(old self)
  claim keeps_order(old self, self) and holds_the_same(old self, self)
  claim keeps_unreached(old self, self, @queue.size)

  if not rooms.is_mostly_empty(room, @entries()) { return room }
  @queue.shrink_to_fit()
  @open.shrink_to_fit()
  @entries()
}

// The two can only differ in how they're laid out in memory.
pub spec fn Backlog.is_same_as(self, other: Backlog<Event>) -> Bool {
  @position == other.position
    and identical(@queue.items(), other.queue.items())
    and @open.size == other.open.size
    and every entity: Text { identical(@open.get(entity), other.open.get(entity)) }
}

// Returns the combination that the front event has come up against, if any.
pub fn Backlog.reached(self) -> read Combination<Event>? {
  require @queue.size > 0
  claim if @is_in_order() {
    open = @gathered(@queue[0].entity, @queue[0].stage)
    if result is some(combination) { identical(open, combination.gathered()) } else { open is none }
  }

  front = @queue[0]
  newest = try @open.get(front.entity)?.last()
  if newest.stage == front.stage { newest } else { none }
}

pub fn Backlog.add(
  edit self,
  position: Int,
  take entity: Text,
  take event: Event,
  room: Room,
) -> Room {
  require if @position is some(last) { last < position } else { true }
  claim identical(@open, old @open) and every owner: Text, stage: Int {
    was = (old self).queued(owner, stage)
    if owner == old entity and stage == 0 {
      identical(@queued(owner, stage), was + [Item { sources: [position], event: old event }])
    } else {
      identical(@queued(owner, stage), was)
    }
  }

  claim keeps_order(old self, self)
  claim every count: Int {
    if (old self).is_in_order() and (old self).could_be_unreached(count) {
      @could_be_unreached(count + 1)
    }
  }

  claim every owner: Text, source: Int {
    @holds(owner, source)
      == ((old self).holds(owner, source) or (owner == old entity and source == position))
  }

  @position = position
  @queue.push_back(Pending { entity, sources: Frozen.of([position]), event, stage: 0 })
  rooms.grown(room, @entries())
}

pub fn Backlog.remove_front(edit self) -> Pending<Event> {
  require @queue.size > 0
  claim identical(result, old @queue[0]) and replaces_front(old self, self, [])
  claim holds_all_but(old self, self, result.entity, result.sources)
  claim keeps_order(old self, self)
  claim keeps_unreached(old self, self, old @queue.size - 1)

  // This is quicker than `remove(0)`, and every event comes this way.
  front = @queue.pop_front() else panic("the queue isn't empty")

  // This step keeps the proof of the order quick.
  prove every i, pending in @queue { identical(pending, (old @queue)[i + 1]) }
  front
}

// Moves the front event on to its next upgrade, as `replacement` if there is one.
pub fn Backlog.advance(edit self, take replacement: Event?) {
  require @queue.size > 0
  spec first = old @queue[0]
  claim replaces_front(old self, self, [
    Item { ..first.item(), event: (old replacement) else first.event },
  ])
  claim holds_the_same(old self, self)
  claim if (old self).reached() is none { keeps_order(old self, self) }
  claim keeps_unreached(old self, self, old @queue.size - 1)

  edit front = @queue[0]
  front.stage += 1
  if take replacement is some(event) { front.event = event }
  proof {
    rest = (old @queue).items()[1..]
    leading_items((old @queue).items(), first.entity, first.stage, [first.item()], rest)
    leading_items(@queue.items(), first.entity, first.stage + 1, [@queue[0].item()], rest)
  }
}

// Puts pieces in the place of the front event, and moves them on to its next upgrade.
pub fn Backlog.split(edit self, take pieces: List<Event>, edit room: Room) {
  require @queue.size > 0
  spec first = old @queue[0]
  claim replaces_front(old self, self, (old pieces).map(piece => Item {
    ..first.item(),
    event: piece,
  }))

  claim if (old pieces).size > 0 {
    holds_the_same(old self, self)
  } else {
    holds_all_but(old self, self, old @queue[0].entity, old @queue[0].sources)
  }

  claim if (old self).reached() is none { keeps_order(old self, self) }
  claim keeps_unreached(old self, self, old @queue.size - 1)
  claim every combines: [Bool] {
    if (old self).is_within(combines) and old @queue[0].stage < combines.size {
      @is_within(combines)
    }
  }

  Pending { entity, sources, stage, .. } = @remove_front()
  spec rest = @queue
  while pieces.pop() is some(event) {
    invariant pieces.is_prefix_of(old pieces)
    invariant @queue.size == rest.size + (old pieces).size - pieces.size
    invariant @queue.size >= rest.size and every i, pending in @queue {
      if i < @queue.size - rest.size {
        pending.entity == entity
          and pending.stage == stage + 1
          and pending.sources == sources
          and identical(pending.event, (old pieces)[pieces.size + i])
      } else {
        identical(pending, rest[i - (@queue.size - rest.size)])
      }
    }

    @queue.push_front(Pending { entity, sources, event, stage: stage + 1 })
  }

  room = rooms.grown(room, @entries())
  proof leading_items(
    @queue.items(),
    entity,
    stage + 1,
    (old pieces).map(piece => Item { ..first.item(), event: piece }),
    rest.items(),
  )
}

// Opens a combination, with the front event as its first part.
pub fn Backlog.begin(edit self) {
  require @queue.size > 0
  spec first = old @queue[0]
  claim replaces_front(old self, self, [])
  claim regathers(old self, self, first.entity, first.stage, Gathered {
    parts: [first.event],
    sources: first.sources.value,
    waiting: [],
  })

  claim holds_the_same(old self, self)
  claim if (old self).reached() is none { keeps_order(old self, self) }
  claim keeps_unreached(old self, self, old @queue.size - 1)

  Pending { entity, sources, event, stage } = @remove_front()
  opened = Combination { stage, parts: [event], sources: Pool { latest: sources }, waiting: [] }

  // Most entities have only one, and pushing it onto an empty list would be slower.
  if edit @open.get(entity) is some(stack) {
    stack.push(opened)
  } else {
    _ = @open.put(entity, [opened])
  }
}

// Makes the front event a part of the combination that it has reached, and returns its entity.
pub fn Backlog.add_part(edit self) -> Text {
  require @queue.size > 0
  spec first = old @queue[0]
  claim replaces_front(old self, self, [])
  claim if (old self).is_in_order() and (old self).reached() is some(was) {
    regathers(old self, self, first.entity, first.stage, Gathered {
      ..was.gathered(),
      parts: was.parts + [first.event],
      sources: union(was.sources.list(), first.sources.value),
    })
  }

  claim holds_the_same(old self, self)
  claim keeps_order(old self, self)
  claim keeps_unreached(old self, self, old @queue.size - 1)
  claim every combines: [Bool] {
    if (old self).is_within(combines) { @is_within(combines) }
  }

  claim if (old self).is_in_order() { keeps_heads(old self, self) }

  Pending { entity, sources, event, .. } = @remove_front()
  edit combination = @newest(entity)
  combination.parts.push(event)
  combination.sources.add(sources)
  entity
}

// Has the front event wait behind the combination that it has reached.
pub fn Backlog.hold(edit self) {
  require @queue.size > 0
  spec first = old @queue[0]
  claim replaces_front(old self, self, [])
  claim if (old self).reached() is some(was) {
    regathers(old self, self, first.entity, first.stage, Gathered {
      ..was.gathered(),
      waiting: was.gathered().waiting + [first.item()],
    })
  }

  claim holds_the_same(old self, self)
  claim if (old self).reached() is not none { keeps_order(old self, self) }
  claim keeps_unreached(old self, self, old @queue.size - 1)
  claim keeps_heads(old self, self)

  Pending { entity, sources, event, .. } = @remove_front()
  @newest(entity).waiting.push(Held { sources, event })
}

// Removes an entity's newest combination, and puts the combined event, if there is one, at the
// front of the queue. The events that waited follow it, and meet the same upgrade again, since they
// may combine too.
pub fn Backlog.close(edit self, take entity: Text, take combined: Event?, edit room: Room) {
  claim if (old self).is_in_order() and (old @open).get(old entity)?.last() is some(closed) {
    out: [Item<Event>] = if old combined is some(event) {
      [Item { sources: closed.sources.list(), event }]
    } else {
      []
    }

    puts_back(old self, self, old entity, closed.stage, closed.gathered().waiting, out)
      and regathers(old self, self, old entity, closed.stage, none)
  }

  claim if old combined is not none {
    holds_the_same(old self, self)
  } else {
    (old @open).get(old entity)?.last() is some(closed)
      and holds_all_but(old self, self, old entity, closed.sources.list())
  }

  claim keeps_order(old self, self)
  claim keeps_unreached(old self, self, old @queue.size)
  claim every combines: [Bool] {
    if (old self).is_within(combines) { @is_within(combines) }
  }

  edit stack = @open[entity]
  Combination { stage, sources, waiting, .. } = stack.remove(stack.size - 1)
  if stack.is_empty() { _ = @open.swap_remove(entity) }

  spec waited = waiting
  @release(entity, stage, waiting)
  spec released = @queue.items()
  proof leading_items(
    released,
    entity,
    stage,
    waited.map(each => Item { sources: each.sources.value, event: each.event }),
    (old @queue).items(),
  )
  if take combined is some(event) {
    @queue.push_front(Pending { entity, sources: sources.into_shared(), event, stage: stage + 1 })
    proof leading_items(@queue.items(), old entity, stage + 1, [@queue[0].item()], released)
  }

  // This step keeps the proof quick.
  prove keeps_unreached(old self, self, old @queue.size)
  room = @trim(rooms.grown(room, @entries()))
}

// Puts events back at the front of the queue, in their order.
fn Backlog.release(edit self, entity: Str, stage: Size, take waiting: List<Held<Event>>) {
  claim is_led_by(@queue, old waiting, entity, stage, old @queue)

  // The queue may have shrunk while these waited, and growing it bit by bit would be slow.
  @queue.reserve(waiting.size + 1)
  while waiting.pop() is some(Held { sources, event }) {
    @queue.push_front(Pending { entity, sources, event, stage })
  }
}

fn Backlog.newest(self, entity: Str) -> edit Combination<Event> {
  edit stack = @open[entity]
  stack[stack.size - 1]
}

pub spec fn Backlog.is_within(self, combines: [Bool]) -> Bool {
  (every pending in @queue { pending.stage <= combines.size }) and every _, stack in @open {
    stack.size > 0 and every each in stack {
      each.parts.size > 0 and each.stage < combines.size and combines[each.stage]
    }
  }
}

// The queue has the events that waited, and then the rest.
spec fn is_led_by<Event: Owned>(
  queue: Deque<Pending<Event>>,
  waiting: [Held<Event>],
  entity: Str,
  stage: Int,
  rest: Deque<Pending<Event>>,
) -> Bool {
  queue.size == waiting.size + rest.size and every i, pending in queue {
    if i < waiting.size {
      pending.entity == entity
        and pending.stage == stage
        and pending.sources == waiting[i].sources
        and identical(pending.event, waiting[i].event)
    } else {
      identical(pending, rest[i - waiting.size])
    }
  }
}
