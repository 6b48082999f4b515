// Lemmas about how a story changes when its stations do.

part of meaning

// An upgrade has had its turn with the first event that was queued for it. The later upgrades had
// nothing queued.
pub proof fn turn_keeps_story<Event: Owned>(
  upgrades: Upgrades<Event>,
  before: [Station<Event>],
  after: [Station<Event>],
  later: Stream<Event>,
  stage: Int,
  answer: Turn<Event>,
) {
  require 0 <= stage < upgrades.list.size, is_at_front(upgrades, before, stage)

  spec mark = Mark.at(before[stage].queued[0].place())

  require is_in_time(upgrades, before, stage, mark)
  require turn(
    upgrades.list[stage].action,
    before[stage].kept,
    before[stage].queued[0],
  ) returns same and identical(same, answer)
  require is_after(before, after, stage, answer)

  claim identical(story_from(upgrades, before, later), story_from(upgrades, after, later))

  if stage > 0 { same_so_far(upgrades, before, after, later, stage - 1) }
  spec rest = reaching(upgrades, before, later, stage)[1..]
  prove identical(
    reaching(upgrades, before, later, stage),
    [Line<Event>.event(before[stage].queued[0])] + rest,
  )
  prove identical(reaching(upgrades, after, later, stage), events(answer.again) + rest)
  event_has_its_turn(upgrades.list[stage], before[stage].kept, before[stage].queued[0], rest)
  same_from_here(
    upgrades,
    before,
    later,
    after,
    later,
    before[stage].kept.notice(mark),
    [],
    stage + 1,
  )
}

// The entity's newest combination has fallen back, and all that was yet to reach it was too late.
pub proof fn fallback_keeps_story<Event: Owned>(
  upgrades: Upgrades<Event>,
  before: [Station<Event>],
  after: [Station<Event>],
  later: Stream<Event>,
  stage: Int,
) {
  require 0 <= stage < upgrades.list.size, before.size == upgrades.list.size + 1
  require every i in 0..stage { before[i].kept.open is none }
  require every i in stage + 1..before.size { before[i].queued.size == 0 }

  spec action = upgrades.list[stage].action
  spec kept = before[stage].kept
  spec answer = fallback_turn(action, kept)

  require is_too_late(before, later, action, kept)
  require is_after_fallback(before, after, stage, answer)

  claim identical(story_from(upgrades, before, later), story_from(upgrades, after, later))

  first_line_is_too_late(upgrades, before, later, action, kept, stage)
  spec rest = reaching(upgrades, before, later, stage)
  prove identical(reaching(upgrades, after, later, stage), events(answer.again) + rest)
  same_from_here(upgrades, before, later, after, later, [], [], stage + 1)
}

proof fn event_has_its_turn<Event: Owned>(
  upgrade: Upgrade<Event>,
  kept: Kept<Event>,
  item: Item<Event>,
  rest: [Line<Event>],
) {
  require not kept.expires(upgrade.action, :at(item.place()))

  spec notice = kept.notice(:at(item.place()))
  spec all = through(upgrade, kept, [Line<Event>.event(item)] + rest)
  claim if turn(upgrade.action, kept, item) returns answer {
    identical(
      all,
      notice + events(answer.out) + through(upgrade, answer.kept, events(answer.again) + rest),
    )
  }

  claim if turn(upgrade.action, kept, item) fails refusal {
    identical(
      all,
      notice
        + [Line<Event>.refused(item, upgrade.name, refusal.reason)]
        + through(upgrade, kept, rest),
    )
  }
}

proof fn first_line_is_too_late<Event: Owned>(
  upgrades: Upgrades<Event>,
  stations: [Station<Event>],
  later: Stream<Event>,
  action: Action<Event>,
  kept: Kept<Event>,
  stage: Int,
) {
  require 0 <= stage <= upgrades.list.size, stations.size == upgrades.list.size + 1
  require every i in 0..stage { stations[i].kept.open is none }
  require is_too_late(stations, later, action, kept)

  spec lines = reaching(upgrades, stations, later, stage)
  claim lines.size > 0 and lines[0].mark() is some(mark) and kept.expires(action, mark)

  if stage > 0 {
    first_line_is_too_late(upgrades, stations, later, action, kept, stage - 1)
  }
}

// The first event that was queued for an upgrade is one that it refuses.
pub proof fn refusal_leads_story<Event: Owned>(
  upgrades: Upgrades<Event>,
  before: [Station<Event>],
  after: [Station<Event>],
  later: Stream<Event>,
  stage: Int,
  reason: Text,
) {
  require 0 <= stage < upgrades.list.size, is_at_front(upgrades, before, stage)

  spec mark = Mark.at(before[stage].queued[0].place())

  require is_in_time(upgrades, before, stage, mark)
  require turn(
    upgrades.list[stage].action,
    before[stage].kept,
    before[stage].queued[0],
  ) fails refusal and refusal.reason == reason
  require is_after(before, after, stage, Turn { kept: before[stage].kept })

  spec line = Line<Event>.refused(before[stage].queued[0], upgrades.list[stage].name, reason)
  claim identical(story_from(upgrades, before, later), [line] + story_from(upgrades, after, later))

  spec rest = reaching(upgrades, after, later, stage)
  prove identical(
    reaching(upgrades, before, later, stage),
    [Line<Event>.event(before[stage].queued[0])] + rest,
  )
  event_has_its_turn(upgrades.list[stage], before[stage].kept, before[stage].queued[0], rest)
  spec notice = before[stage].kept.notice(mark)
  prove identical(
    reaching(upgrades, before, later, stage + 1),
    notice + [line] + reaching(upgrades, after, later, stage + 1),
  )
  same_from_here(upgrades, before, later, after, later, notice, [line], stage + 1)
}

// An event that's past the last upgrade has been removed.
pub proof fn last_station_leads_story<Event: Owned>(
  upgrades: Upgrades<Event>,
  before: [Station<Event>],
  after: [Station<Event>],
  later: Stream<Event>,
) {
  spec stage = upgrades.list.size

  require is_at_front(upgrades, before, stage)
  require is_after(before, after, stage, Turn { kept: before[stage].kept })

  spec line = Line<Event>.event(before[stage].queued[0])
  claim identical(
    story_from(upgrades, before, later),
    [judged(upgrades, line)] + story_from(upgrades, after, later),
  )
}

// The first of the later events has joined the first upgrade's queue.
pub proof fn arrival_keeps_story<Event: Owned>(
  upgrades: Upgrades<Event>,
  before: [Station<Event>],
  after: [Station<Event>],
  item: Item<Event>,
  later: Stream<Event>,
) {
  require before.size == upgrades.list.size + 1, after.size == before.size
  require identical(after[0].queued, before[0].queued + [item]),
    identical(after[0].kept, before[0].kept)
  require every i in 1..before.size { identical(after[i], before[i]) }
  claim identical(
    story_from(upgrades, before, later.led_by([item])),
    story_from(upgrades, after, later),
  )

  same_from_here(upgrades, before, later.led_by([item]), after, later, [], [], 0)
}

// With nothing kept or queued, the whole story is still to come.
pub proof fn empty_stations_begin_story<Event: Owned>(
  upgrades: Upgrades<Event>,
  stations: [Station<Event>],
  stored: Stream<Event>,
  stage: Int,
) {
  require 0 <= stage <= upgrades.list.size, stations.size == upgrades.list.size + 1
  require every station in stations {
    station.queued.size == 0 and station.kept.carried is none and station.kept.open is none
  }

  claim identical(reaching(upgrades, stations, stored, stage), after_first(upgrades, stored, stage))

  if stage > 0 {
    empty_stations_begin_story(upgrades, stations, stored, stage - 1)
  }
}

// Upgrades have been added, which keep nothing. Only the first has anything queued, which is what
// was past the last upgrade.
pub proof fn added_stations_come_last<Event: Owned>(
  upgrades: Upgrades<Event>,
  before: [Station<Event>],
  after: [Station<Event>],
  later: Stream<Event>,
  stage: Int,
) {
  spec count = before.size - 1

  require 0 <= stage <= upgrades.list.size, 0 <= count <= upgrades.list.size
  require after.size == upgrades.list.size + 1
  require every i, station in before { identical(after[i], station) }
  require every i in count..after.size { identical(after[i].kept, Kept<Event> {}) }
  require every i in before.size..after.size { after[i].queued.size == 0 }

  spec lines = reaching(upgrades, before, later, min(stage, count))
  claim identical(
    reaching(upgrades, after, later, stage),
    after_added(upgrades, lines, count, stage),
  )

  if stage > 0 {
    added_stations_come_last(upgrades, before, after, later, stage - 1)
  }
}

// With nothing queued, due or still to come, all that's left to tell is which combinations are
// open.
pub proof fn idle_stations_end_story<Event: Owned>(
  upgrades: Upgrades<Event>,
  stations: [Station<Event>],
  last: Mark,
) {
  require stations.size == upgrades.list.size + 1, is_in_time(upgrades, stations, 0, last)
  require every station in stations { station.queued.size == 0 }
  claim every line in story_from(upgrades, stations, Stream<Event> { items: [], last }) {
    line is :unfinished(name, open) and any i in 0..upgrades.list.size {
      name == upgrades.list[i].name and identical(stations[i].kept.open, open)
    }
  }

  only_reports_are_left(upgrades, stations, last, upgrades.list.size)
}

proof fn only_reports_are_left<Event: Owned>(
  upgrades: Upgrades<Event>,
  stations: [Station<Event>],
  last: Mark,
  stage: Int,
) {
  require 0 <= stage <= upgrades.list.size, stations.size == upgrades.list.size + 1
  require is_in_time(upgrades, stations, 0, last)
  require every station in stations { station.queued.size == 0 }

  spec later = Stream<Event> { items: [], last }
  claim if every i in 0..stage { stations[i].kept.open is none } {
    identical(reaching(upgrades, stations, later, stage), [Line<Event>.reached(last)])
  } else {
    every line in reaching(upgrades, stations, later, stage) {
      line is :unfinished(name, open) and any i in 0..stage {
        name == upgrades.list[i].name and identical(stations[i].kept.open, open)
      }
    }
  }

  if stage > 0 {
    only_reports_are_left(upgrades, stations, last, stage - 1)
    spec upgrade = upgrades.list[stage - 1]
    spec kept = stations[stage - 1].kept
    if any i in 0..stage - 1 { stations[i].kept.open is not none } {
      reports_pass(upgrade, kept, reaching(upgrades, stations, later, stage - 1))
    }
  }
}

proof fn reports_pass<Event: Owned>(
  upgrade: Upgrade<Event>,
  kept: Kept<Event>,
  lines: [Line<Event>],
) {
  require every line in lines { line.mark() is none }
  claim identical(through(upgrade, kept, lines), lines + through(upgrade, kept, []))
  decreases lines.size

  if lines.size > 0 { reports_pass(upgrade, kept, lines[1..]) }
}

// The mark isn't too late for the first combination that it would meet, from `stage` on.
pub spec fn is_in_time<Event: Owned>(
  upgrades: Upgrades<Event>,
  stations: [Station<Event>],
  stage: Int,
  mark: Mark,
) -> Bool {
  0 <= stage and stations.size > upgrades.list.size and every j in stage..upgrades.list.size {
    not stations[j].kept.expires(upgrades.list[j].action, mark)
      or any i in stage..j { stations[i].kept.open is not none }
  }
}

// All that's queued or still to come is too late for the combination that's kept.
pub spec fn is_too_late<Event: Owned>(
  stations: [Station<Event>],
  later: Stream<Event>,
  action: Action<Event>,
  kept: Kept<Event>,
) -> Bool {
  kept.expires(action, later.last)
    and (every item in later.items { kept.expires(action, :at(item.place())) })
    and every station in stations {
      every item in station.queued { kept.expires(action, :at(item.place())) }
    }
}

// The stations are as they were, except that the combination at `stage` has fallen back.
pub spec fn is_after_fallback<Event: Owned>(
  before: [Station<Event>],
  after: [Station<Event>],
  stage: Int,
  answer: Turn<Event>,
) -> Bool {
  after.size == before.size and every i, station in before {
    if i == stage {
      identical(after[i].kept, answer.kept)
        and identical(after[i].queued, answer.again + station.queued)
    } else if i == stage + 1 {
      identical(after[i].kept, station.kept)
        and identical(after[i].queued, answer.out + station.queued)
    } else {
      identical(after[i], station)
    }
  }
}

// Something is queued at `stage`, and nothing is queued after it.
pub spec fn is_at_front<Event: Owned>(
  upgrades: Upgrades<Event>,
  stations: [Station<Event>],
  stage: Int,
) -> Bool {
  stations.size == upgrades.list.size + 1
    and 0 <= stage < stations.size
    and stations[stage].queued.size > 0
    and every i in stage + 1..stations.size { stations[i].queued.size == 0 }
}

// The stations are as they were, except for one answer to the first event that was queued at
// `stage`.
pub spec fn is_after<Event: Owned>(
  before: [Station<Event>],
  after: [Station<Event>],
  stage: Int,
  answer: Turn<Event>,
) -> Bool {
  after.size == before.size and every i, station in before {
    if i == stage {
      station.queued.size > 0
        and identical(after[i].kept, answer.kept)
        and identical(after[i].queued, answer.again + station.queued[1..])
    } else if i == stage + 1 {
      identical(after[i].kept, station.kept)
        and identical(after[i].queued, answer.out + station.queued)
    } else {
      identical(after[i], station)
    }
  }
}

proof fn same_so_far<Event: Owned>(
  upgrades: Upgrades<Event>,
  a: [Station<Event>],
  b: [Station<Event>],
  later: Stream<Event>,
  stage: Int,
) {
  require 0 <= stage <= upgrades.list.size, a.size == upgrades.list.size + 1, b.size == a.size
  require every i in 0..=stage { identical(a[i], b[i]) }
  claim identical(reaching(upgrades, a, later, stage), reaching(upgrades, b, later, stage))

  if stage > 0 { same_so_far(upgrades, a, b, later, stage - 1) }
}

// If all that differs at `from` is a leading notice that's in time, and then a report, the stories
// only differ by the report. Either may be empty.
proof fn same_from_here<Event: Owned>(
  upgrades: Upgrades<Event>,
  a: [Station<Event>],
  a_later: Stream<Event>,
  b: [Station<Event>],
  b_later: Stream<Event>,
  notice: [Line<Event>],
  report: [Line<Event>],
  from: Int,
) {
  require 0 <= from <= upgrades.list.size, a.size == upgrades.list.size + 1, b.size == a.size
  require identical(a[from].kept, b[from].kept),
    every i in from + 1..a.size { identical(a[i], b[i]) }
  require notice.size == 0
    or (notice.size == 1 and notice[0] is :reached(mark) and is_in_time(upgrades, a, from, mark))
  require report.size == 0 or (report.size == 1 and report[0] is :refused(_, _, _))
  require notice.size + report.size == 0 or every i in from + 1..a.size { a[i].queued.size == 0 }
  require identical(
    reaching(upgrades, a, a_later, from),
    notice + report + reaching(upgrades, b, b_later, from),
  )
  claim identical(story_from(upgrades, a, a_later), report + story_from(upgrades, b, b_later))
  decreases upgrades.list.size - from

  spec rest = reaching(upgrades, b, b_later, from)
  if from < upgrades.list.size {
    spec passed = if a[from].kept.open is none { notice } else { [] }
    lead_passes(upgrades.list[from], a[from].kept, notice, report, rest)
    same_from_here(upgrades, a, a_later, b, b_later, passed, report, from + 1)
  }
}

proof fn lead_passes<Event: Owned>(
  upgrade: Upgrade<Event>,
  kept: Kept<Event>,
  notice: [Line<Event>],
  report: [Line<Event>],
  rest: [Line<Event>],
) {
  require notice.size == 0
    or (notice.size == 1 and notice[0] is :reached(mark) and not kept.expires(upgrade.action, mark))
  require report.size == 0 or (report.size == 1 and report[0] is :refused(_, _, _))

  spec passed = if kept.open is none { notice } else { [] }
  claim identical(
    through(upgrade, kept, notice + report + rest),
    passed + report + through(upgrade, kept, rest),
  )
}
