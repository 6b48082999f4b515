// Laws about several calls. This file is only here for its proofs, and users can't import it.

import ./upgrader { Reader, Stored, Upgrades }

// Anything that a user can do to a reader.
pub type Step = push(Stored<Int>) | next | skip | abandon(entity: Text)

fn take_steps(edit reader: Reader<Int>, steps: [Step]) {
  for step in steps {
    invariant every entity: Text, place: Int {
      if (old reader).has_passed(entity, place) { reader.has_passed(entity, place) }
    }

    match step {
      :push(stored) => reader.push(stored) catch _ {}
      :next => _ = reader.next() catch _ { continue }
      :skip => _ = reader.skip()
      :abandon(entity) => _ = reader.abandon(entity)
    }
  }
}

// Whatever a reader has been through, its checkpoint is accepted, and gives back that very reader.
pub fn resuming_changes_nothing(upgrades: Upgrades<Int>, steps: [Step]) -> ProofOnly<Bool> {
  claim succeeds and result

  var reader = Reader.new(upgrades)
  take_steps(edit reader, steps)
  resumed = Reader.resume(upgrades, reader.checkpoint())
  proof_only(identical(resumed, reader))
}

// Of any two events of one entity, the one that's emitted later didn't start earlier in the stream.
pub fn entities_keep_their_order(upgrades: Upgrades<Int>, before: [Step], between: [Step]) -> Bool {
  claim if succeeds { result }

  var reader = Reader.new(upgrades)
  take_steps(edit reader, before)
  earlier = reader.next() else return true
  take_steps(edit reader, between)
  later = reader.next() else return true
  earlier.entity != later.entity or earlier.sources[0] <= later.sources[0]
}
