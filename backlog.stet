// Keeps the events that have been read and not yet emitted, in the order that they have to leave.
// It knows nothing of what the upgrades do.

import bytes { Bytes }
import json { Json }

// The positions of the stored events that an event was made from, in ascending order.
pub type Sources = List<Int> where it.size > 0

// An event on its way through the upgrades. `stage` is the index of the next one that it meets.
pub data Pending<Event: Owned> { entity: Text, sources: Sources, event: Event, stage: Size }

// Only the event at the front of the queue is worked on, so nothing overtakes it.
pub type Backlog<Event: Owned> {
  pub readonly position: Int?,  // The position of the last stored event that was added.
  pub readonly queue: Deque<Pending<Event>>,
}

pub Backlog<Event: Json + Copy> is Json { carries = Event.unlined }
pub Backlog<Event: Bytes<For> + Copy> is Bytes { carries = Event.unlined }

pub fn Backlog.new() -> Backlog<Event> { Backlog { position: none, queue: Deque() } }

// Whether a backlog that was loaded could have come from a list of this many upgrades.
pub fn Backlog.fits(self, upgrade_count: Int) -> Bool {
  @queue.all(pending => pending.stage <= upgrade_count)
}

pub fn Backlog.add(edit self, position: Int, take entity: Text, take event: Event) {
  require if @position is some(last) { last < position } else { true }

  @position = position
  @queue.push_back(Pending { entity, sources: [position], event, stage: 0 })
}

pub fn Backlog.remove_front(edit self) -> Pending<Event> {
  require @queue.size > 0

  @queue.remove(0)
}

// Moves the front event on to its next upgrade, as `replacement` if there is one.
pub fn Backlog.advance(edit self, take replacement: Event?) {
  require @queue.size > 0

  edit front = @queue[0]
  front.stage += 1
  if take replacement is some(event) { front.event = event }
}

// Puts pieces in the place of the front event, and moves them on to its next upgrade.
pub fn Backlog.split(edit self, take pieces: List<Event>) {
  require @queue.size > 0

  Pending { entity, sources, stage, .. } = @remove_front()
  while pieces.pop() is some(event) {
    @queue.push_front(Pending { entity, sources, event, stage: stage + 1 })
  }
}
