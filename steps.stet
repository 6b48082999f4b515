// Takes the event at the front of a reader's queue through the upgrades, one step at a time.

part of upgrader

// Runs upgrades until the front event is ready to be emitted. Returns false if the queue runs out.
fn Reader.prepare_front(edit self) -> Bool fails Stuck {
  claim same_stories(old self, self)
  claim if fails stuck { @is_stuck(stuck) and @is_at_front() }
  claim if succeeds {
    if result { @front_line() is some(:event(_)) and @is_at_front() } else { @is_drained() }
  }

  claim keeps_front_line(old self, self)
  claim if @upgrades.discards_nothing() { holds_the_same(old @backlog, @backlog) }

  var cause: Cause? = none
  loop {
    // Running an upgrade only works out what was already in the stories.
    invariant same_stories(old self, self)

    if @agenda is not none { @reach_front() }
    if @backlog.queue.size == 0 { break }
    stage = @backlog.queue[0].stage
    if stage == @upgrades.list.size {
      @is_outdated = not @upgrades.is_current(@backlog.queue[0].event)
      if @is_outdated { cause = :not_current }
      break
    }

    @upgrade_front() catch refusal {
      cause = :refused(@upgrades.list[stage].name, refusal.reason)
      break
    }
  }

  @trim_backlog()
  if take cause is some(why) { fail @stuck(why) }
  @backlog.queue.size > 0
}

fn Reader.trim_backlog(edit self) {
  claim @backlog.is_same_as(old @backlog) and holds_the_same(old @backlog, @backlog)
  claim identical(self, Reader { ..old self, backlog: @backlog, backlog_room: @backlog_room })
  claim identical(@front_line(), (old self).front_line())
  claim @has_nothing_due() == (old self).has_nothing_due()
  claim @is_at_front() == (old self).is_at_front()
  claim every entity: Text, later: Stream<Event> {
    identical(@story(entity, later), (old self).story(entity, later))
  } by {
    prove identical(@stations(entity), (old self).stations(entity))
  }

  @backlog_room = @backlog.trim(@backlog_room)
}

// Has each combination that's due fall back, until the front event, if there is one, can be worked
// on.
fn Reader.reach_front(edit self) {
  claim same_stories(old self, self) and holds_the_same(old @backlog, @backlog)
  claim @is_drained() or @is_at_front()
  claim keeps_front_line(old self, self)

  while @due() is some(entity) {
    // A fallback that's due was already in its entity's story.
    invariant same_stories(old self, self) and holds_the_same(old @backlog, @backlog)

    @fall_back(entity)
  }

  if @backlog.queue.size > 0 and edit @agenda is some(agenda) { agenda.note_reaching(@backlog) }
}

// Returns the entity whose newest combination has to fall back before the read goes on, if any.
internal fn Reader.due(self) -> Text? {
  claim if result is some(entity) { @is_due(entity) } else { @has_nothing_due() }

  @agenda?.due(@upgrades, @backlog, @has_ended)
}

// Closes an entity's newest combination with the event that its fallback makes.
fn Reader.fall_back(edit self, entity: Str) {
  claim holds_the_same(old @backlog, @backlog)
  claim if (old self).is_due(entity) { same_stories(old self, self) } by {
    fallback_keeps_stories(old self, self, entity)
  }

  newest = @backlog.open[entity].last() else panic("only an open combination is due")
  fallback = @upgrades.fallback_at(newest.stage) else panic("only one with a fallback is due")
  event = fallback.make(newest.parts)
  @close(entity, event)
}

// Puts the front event through one upgrade. The user's functions are called before anything is
// changed, so a refusal leaves the reader as it was. Without `inline`, a plain read is a tenth
// slower.
inline fn Reader.upgrade_front(edit self) fails Refusal {
  require @backlog.queue.size > (@agenda?.unreached else 0)

  spec first = (old @backlog).queue[0]
  spec answer = (old self).front_turn() catch _ { Turn<Event> { kept: Kept<Event> {} } }
  claim if succeeds and (old self).is_at_front() { same_stories(old self, self) } by {
    answer_keeps_stories(old self, self, answer)
  }

  claim if fails refusal {
    identical(self, old self)
      and identical(
        @front_line(),
        Line<Event>.refused(first.item(), @upgrades.list[first.stage].name, refusal.reason),
      )
  } else {
    (old self).front_line() is none
  }

  claim holds_the_same(old @backlog, @backlog)
    or (@upgrades.list[first.stage].action.discards(first.event)
      and holds_all_but(old @backlog, @backlog, first.entity, first.sources))

  front = @backlog.queue[0]
  match @upgrades.list[front.stage].action {
    :rewrite(rewrite) => @backlog.advance(rewrite(front.event))
    :split(split) => match split(front.event) {
      some(pieces) => @backlog.split(pieces, edit @backlog_room)
      none => @backlog.advance(none)
    }
    :drop(is_obsolete) => {
      if is_obsolete(front.event) { _ = @backlog.remove_front() } else { @backlog.advance(none) }
    }
    :carry(memory, fill) => {
      filled = fill(@carried[front.stage].get(front.entity), front.event)
      outcome = filled else front.event
      match memory(outcome) {
        :keep => {}
        :remember => @carried[front.stage][front.entity] = outcome
        :forget => forget(edit @carried, front.stage, front.entity, edit @carried_room)
      }

      @backlog.advance(filled)
    }
    :combine(starts, join, _) => if @backlog.reached() is some(combination) {
      @follow_join(join(combination.parts, front.event))
    } else if starts(front.event) {
      @begin()
    } else {
      @backlog.advance(none)
    }
  }
}

// Does what `join` has chosen for the front event, and the combination that it has reached.
inline fn Reader.follow_join(edit self, take choice: Join<Event>) {
  require @backlog.queue.size > (@agenda?.unreached else 0), @backlog.reached() is not none

  spec first = (old @backlog).queue[0]
  spec kept = (old self).kept(first.entity, first.stage)
  claim kept.open is some(open)
    and is_answered(old self, self, meaning.join_turn(kept, open, first.item(), old choice))
  claim holds_the_same(old @backlog, @backlog)

  proof @backlog.front_is_foremost()
  match take choice {
    :unrelated => @hold()
    :part => _ = @add_part()
    :complete(event) => {
      entity = @add_part()
      @close(entity, event)
    }
    :ended(event) => @close(@backlog.queue[0].entity, event)
  }
}

// The next four do what the backlog's methods of the same names do, and keep the agenda up to date.

inline fn Reader.begin(edit self) {
  require @backlog.queue.size > (@agenda?.unreached else 0), @backlog.reached() is none
  require @upgrades.list[@backlog.queue[0].stage].action is :combine(_, _, _)

  if edit @agenda is some(agenda) { agenda.note_opening(@upgrades, @backlog) }
  @backlog.begin()
}

inline fn Reader.hold(edit self) {
  require @backlog.queue.size > (@agenda?.unreached else 0), @backlog.reached() is not none

  @backlog.hold()
  proof agenda_stands(old self, @backlog)
}

inline fn Reader.add_part(edit self) -> Text {
  require @backlog.queue.size > (@agenda?.unreached else 0)

  @backlog.add_part()
}

fn Reader.close(edit self, take entity: Text, take combined: Event?) {
  if edit @agenda is some(agenda) { agenda.note_closing(@upgrades, @backlog, entity) }
  @backlog.close(entity, combined, edit @backlog_room)
}

// Whether the front event can go no further. A checkpoint doesn't record a refusal, so this
// asks the user's function again, and changes nothing. Only call it when no fallback is due,
// or `join` could be offered an event that's too late.
fn Reader.is_front_stuck(self) -> Bool {
  require @backlog.queue.size > 0
  claim if @has_nothing_due() { result == @is_stuck_on(@backlog.queue[0].entity) }

  front = @backlog.queue[0]
  upgrade = @upgrades.list.get(front.stage) else return not @upgrades.is_current(front.event)
  {
    match upgrade.action {
      :rewrite(rewrite) => _ = rewrite(front.event)
      :split(split) => _ = split(front.event)
      :drop(is_obsolete) => _ = is_obsolete(front.event)
      :carry(_, fill) => _ = fill(@carried[front.stage].get(front.entity), front.event)
      :combine(_, join, _) => if @backlog.reached() is some(open) {
        _ = join(open.parts, front.event)
      }
    }
  } catch _ {
    return true
  }

  false
}
