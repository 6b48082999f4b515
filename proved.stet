// Laws about several calls. This file is only here for its proofs, and users can't import it.

import ./meaning { Item, Line, Mark, Stream, story_of }
import ./upgrader { Checkpoint, Reader, Stored, Stuck, Unfinished, Upgrades }

// Anything that a user can do to a reader.
pub type Step = push(Stored<Int>) | end | next | skip(Stuck) | abandon(entity: Text)

// Begins a read, or resumes it from any checkpoint that's accepted, whoever made that.
fn start(upgrades: Upgrades<Int>, checkpoint: Checkpoint<Int>?) -> Reader<Int>? {
  saved = checkpoint else return Reader.new(upgrades)
  Reader.resume(upgrades, saved) catch _ { return none }
}

fn take_steps(edit reader: Reader<Int>, steps: [Step]) {
  for step in steps {
    invariant every entity: Text, place: Int {
      if (old reader).has_passed(entity, place) { reader.has_passed(entity, place) }
    }

    match step {
      :push(stored) => reader.push(stored) catch _ {}
      :end => reader.end()
      :next => _ = reader.next() catch _ { continue }
      :skip(report) => _ = reader.skip(report)
      :abandon(entity) => _ = reader.abandon(entity) catch _ { continue }
    }
  }
}

// Whatever a reader has been through, its checkpoint is accepted, and gives back that very reader.
// Only when it will shrink and the layout of its agenda may differ, and the same fallback is due.
pub fn resuming_changes_nothing(
  upgrades: Upgrades<Int>,
  from: Checkpoint<Int>?,
  steps: [Step],
) -> ProofOnly<Bool> {
  claim succeeds and result

  var reader = start(upgrades, from) else return proof_only(true)
  take_steps(edit reader, steps)
  resumed = Reader.resume(upgrades, reader.checkpoint())
  proof if resumed.is_same_as(reader) { resumed.has_same_due(reader) }
  proof_only(resumed.is_same_as(reader) and resumed.due() == reader.due())
}

// Whatever a reader has been through, its checkpoint is accepted with any upgrades added at the
// end, unless one of those would have missed an event that has come out.
pub fn upgrades_can_be_added(
  own: Upgrades<Int>,
  longer: Upgrades<Int>,
  from: Checkpoint<Int>?,
  steps: [Step],
) {
  claim if own.list.is_prefix_of(longer.list) { succeeds or fails :missed_events(_) }

  var reader = start(own, from) else return
  take_steps(edit reader, steps)
  _ = Reader.resume(longer, reader.checkpoint())
}

// Of any two events of one entity, the one that's emitted later didn't start earlier in the stream.
pub fn entities_keep_their_order(
  upgrades: Upgrades<Int>,
  from: Checkpoint<Int>?,
  before: [Step],
  between: [Step],
) -> Bool {
  claim if succeeds { result }

  var reader = start(upgrades, from) else return true
  take_steps(edit reader, before)
  earlier = reader.next() else return true

  // This step keeps the proof quick.
  prove reader.has_passed(earlier.entity, earlier.sources[0])
  take_steps(edit reader, between)
  later = reader.next() else return true
  earlier.entity != later.entity or earlier.sources[0] <= later.sources[0]
}

// What a user does in a read that skips each event that's stuck.
pub type Move = push(Stored<Int>) | end | next | abandon(entity: Text) | restart

// Whatever happens to the other entities, and whenever the read restarts, what the user is told
// about an entity is the start of the story of its own stored events. Once `next` has returned
// none, the rest of that story is just combinations that `finish` reports.
pub fn each_entity_gets_its_own_story(
  upgrades: Upgrades<Int>,
  moves: [Move],
  entity: Str,
) -> ProofOnly<Bool> {
  claim succeeds and result

  var reader = Reader.new(upgrades), is_drained = false
  spec var stored: [Item<Int>] = []
  spec var told: [Line<Int>] = []
  spec var last: Mark = :at(Int.min_value())
  for move in moves {
    invariant reader.runs(upgrades) and identical(reader.mark(), last)
    invariant if is_drained { reader.is_drained() }
    invariant every later: Stream<Int> {
      if reader.could_get(later) {
        identical(story_of(upgrades, later.led_by(stored)), told + reader.story(entity, later))
      }
    }

    is_drained = false
    match move {
      :push(each) => {
        spec before = reader
        reader.push(each) catch _ { continue }
        spec item = Item { sources: [each.position], event: each.event }
        prove every later: Stream<Int> {
          if each.entity == entity and reader.could_get(later) {
            identical(
              story_of(upgrades, later.led_by(stored + [item])),
              told + reader.story(entity, later),
            )
          }
        } by {
          longer = later.led_by([item])
          prove identical(
            story_of(upgrades, longer.led_by(stored)),
            told + before.story(entity, longer),
          )
        }

        spec stored += if each.entity == entity { [item] } else { [] }
        spec last = :at(each.position)
      }
      :end => {
        reader.end()
        spec last = :end
      }
      :next => {
        answer = reader.next() catch stuck {
          event = reader.skip(stuck) else return proof_only(false)
          spec told += if stuck.entity == entity { [stuck.line(event)] } else { [] }
          continue
        }

        is_drained = answer is none
        upgraded = answer else continue
        spec told += if upgraded.entity == entity {
          [Line<Int>.event(Item { sources: upgraded.sources, event: upgraded.event })]
        } else {
          []
        }
      }
      :abandon(other) => if other != entity {
        _ = reader.abandon(other) catch _ { continue }
      }
      :restart => {
        saved = reader.checkpoint()
        reader = Reader.resume(upgrades, saved)
      }
    }
  }

  var reported = List<Unfinished<Int>>()
  reader.finish() catch incomplete {
    if incomplete is :unfinished(all) { reported = all }
  }

  spec rest = reader.story_so_far(entity)
  proof_only(
    identical(story_of(upgrades, Stream { items: stored, last }), told + rest)
      and if is_drained {
        every line in rest {
          any each in reported { each.is_line(entity, line) }
        }
      }
  )
}
