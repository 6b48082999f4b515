// What a reader's state has to be, in the terms that its claims use.

part of upgrader

spec fn Reader.is_report(
  self,
  report: Unfinished<Event>,
  entity: Str,
  combination: Combination<Event>,
) -> Bool {
  report.upgrade == @upgrades.list.get(combination.stage)?.name
    and report.entity == entity
    and identical(report.gathered(), combination.gathered())
}

internal spec fn Reader.runs(self, upgrades: Upgrades<Event>) -> Bool {
  identical(@upgrades, upgrades)
}

internal spec fn Reader.is_drained(self) -> Bool { @backlog.queue.size == 0 and @has_nothing_due() }

// The two can only differ in when they'll shrink, and in how their agendas are laid out in memory.
internal spec fn Reader.is_same_as(self, other: Reader<Event>) -> Bool {
  identical(@upgrades, other.upgrades)
    and identical(@backlog, other.backlog)
    and identical(@carried, other.carried)
    and @emitted == other.emitted
    and @has_ended == other.has_ended
    and @is_outdated == other.is_outdated
    and if @agenda is some(mine) {
      other.agenda is some(theirs) and mine.is_same_as(theirs)
    } else {
      identical(self, Reader { ..other, backlog_room: @backlog_room, carried_room: @carried_room })
    }
}

// It has just what the checkpoint does, and carries nothing for any upgrades that were added.
internal spec fn Reader.goes_on_from(self, checkpoint: Checkpoint<Event>) -> Bool {
  identical(@backlog, checkpoint.backlog.value)
    and checkpoint.carried.value.is_prefix_of(@carried)
    and (every stage in checkpoint.carried.value.size..@carried.size { @carried[stage].size == 0 })
    and @emitted == checkpoint.emitted
    and @has_ended == checkpoint.has_ended
    and @is_outdated == checkpoint.is_outdated
}

internal spec fn Reader.has_passed(self, entity: Str, place: Int) -> Bool {
  @backlog.has_passed(entity, place)
}

// What a reader holds is in order, fits its upgrades, and won't be pushed again.
spec fn is_sound<Event: Owned>(
  upgrades: Upgrades<Event>,
  backlog: Backlog<Event>,
  carried: Carried<Event>,
  emitted: Int,
) -> Bool {
  upgrades.could_carry(carried)
    and backlog.is_within(upgrades.combines())
    and backlog.is_in_order()
    and backlog.has_read_all()
    and if backlog.position is none {
      emitted == 0 and every values in carried { values.size == 0 }
    }
}
