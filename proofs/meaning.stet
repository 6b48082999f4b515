// Lemmas about how a story changes when its stations do.

part of meaning

// An upgrade has had its turn with the first event that was queued for it. The later upgrades had
// nothing queued.
pub proof fn turn_keeps_story<Event: Owned>(
  upgrades: Upgrades<Event>,
  before: [Station<Event>],
  after: [Station<Event>],
  later: [Item<Event>],
  stage: Int,
  answer: Turn<Event>,
) {
  require 0 <= stage < upgrades.list.size, is_at_front(upgrades, before, stage)
  require turn(
    upgrades.list[stage].action,
    before[stage].kept,
    before[stage].queued[0],
  ) returns same and identical(same, answer)
  require is_after(before, after, stage, answer)
  claim identical(story_from(upgrades, before, later), story_from(upgrades, after, later))

  if stage > 0 { same_so_far(upgrades, before, after, later, stage - 1) }
  spec rest = reaching(upgrades, before, later, stage)[1..]
  prove identical(
    reaching(upgrades, before, later, stage),
    [Line<Event>.event(before[stage].queued[0])] + rest,
  )
  prove identical(reaching(upgrades, after, later, stage), events(answer.again) + rest)
  prove identical(
    reaching(upgrades, before, later, stage + 1),
    reaching(upgrades, after, later, stage + 1),
  )
  same_from_here(upgrades, before, later, after, later, [], stage + 1, upgrades.list.size)
}

// The first event that was queued for an upgrade is one that it refuses.
pub proof fn refusal_leads_story<Event: Owned>(
  upgrades: Upgrades<Event>,
  before: [Station<Event>],
  after: [Station<Event>],
  later: [Item<Event>],
  stage: Int,
  reason: Text,
) {
  require 0 <= stage < upgrades.list.size, is_at_front(upgrades, before, stage)
  require turn(
    upgrades.list[stage].action,
    before[stage].kept,
    before[stage].queued[0],
  ) fails refusal and refusal.reason == reason
  require is_after(before, after, stage, Turn { kept: before[stage].kept })

  spec line = Line<Event>.refused(before[stage].queued[0], upgrades.list[stage].name, reason)
  claim identical(story_from(upgrades, before, later), [line] + story_from(upgrades, after, later))

  spec rest = reaching(upgrades, after, later, stage)
  prove identical(
    reaching(upgrades, before, later, stage),
    [Line<Event>.event(before[stage].queued[0])] + rest,
  )
  same_from_here(upgrades, before, later, after, later, [line], stage + 1, upgrades.list.size)
}

// An event that's past the last upgrade has been removed.
pub proof fn last_station_leads_story<Event: Owned>(
  upgrades: Upgrades<Event>,
  before: [Station<Event>],
  after: [Station<Event>],
  later: [Item<Event>],
) {
  spec stage = upgrades.list.size

  require is_at_front(upgrades, before, stage)
  require is_after(before, after, stage, Turn { kept: before[stage].kept })

  spec line = Line<Event>.event(before[stage].queued[0])
  claim identical(
    story_from(upgrades, before, later),
    [judged(upgrades, line)] + story_from(upgrades, after, later),
  )
}

// The first of the later events has joined the first upgrade's queue.
pub proof fn arrival_keeps_story<Event: Owned>(
  upgrades: Upgrades<Event>,
  before: [Station<Event>],
  after: [Station<Event>],
  item: Item<Event>,
  later: [Item<Event>],
) {
  require before.size == upgrades.list.size + 1, after.size == before.size
  require identical(after[0].queued, before[0].queued + [item]),
    identical(after[0].kept, before[0].kept)
  require every i in 1..before.size { identical(after[i], before[i]) }
  claim identical(story_from(upgrades, before, [item] + later), story_from(upgrades, after, later))

  same_from_here(upgrades, before, [item] + later, after, later, [], 0, upgrades.list.size)
}

// With nothing kept or queued, the whole story is still to come.
pub proof fn empty_stations_begin_story<Event: Owned>(
  upgrades: Upgrades<Event>,
  stations: [Station<Event>],
  stored: [Item<Event>],
  stage: Int,
) {
  require 0 <= stage <= upgrades.list.size, stations.size == upgrades.list.size + 1
  require every station in stations {
    station.queued.size == 0 and station.kept.carried is none and station.kept.open is none
  }

  claim identical(reaching(upgrades, stations, stored, stage), after_first(upgrades, stored, stage))

  if stage > 0 {
    empty_stations_begin_story(upgrades, stations, stored, stage - 1)
  }
}

// With nothing queued or still to come, all that's left to tell is which combinations are open.
pub proof fn idle_stations_end_story<Event: Owned>(
  upgrades: Upgrades<Event>,
  stations: [Station<Event>],
  stage: Int,
) {
  require 0 <= stage <= upgrades.list.size, stations.size == upgrades.list.size + 1
  require every station in stations { station.queued.size == 0 }
  claim every line in reaching(upgrades, stations, [], stage) {
    line is :unfinished(name, open) and any i in 0..stage {
      name == upgrades.list[i].name and identical(stations[i].kept.open, open)
    }
  }

  if stage > 0 {
    idle_stations_end_story(upgrades, stations, stage - 1)
    reports_pass(
      upgrades.list[stage - 1],
      stations[stage - 1].kept,
      reaching(upgrades, stations, [], stage - 1),
    )
  }
}

proof fn reports_pass<Event: Owned>(
  upgrade: Upgrade<Event>,
  kept: Kept<Event>,
  lines: [Line<Event>],
) {
  require every line in lines { line is not :event(_) }
  claim identical(through(upgrade, kept, lines), lines + through(upgrade, kept, []))
  decreases lines.size

  if lines.size > 0 { reports_pass(upgrade, kept, lines[1..]) }
}

// Something is queued at `stage`, and nothing is queued after it.
pub spec fn is_at_front<Event: Owned>(
  upgrades: Upgrades<Event>,
  stations: [Station<Event>],
  stage: Int,
) -> Bool {
  stations.size == upgrades.list.size + 1
    and 0 <= stage < stations.size
    and stations[stage].queued.size > 0
    and every i in stage + 1..stations.size { stations[i].queued.size == 0 }
}

// The stations are as they were, except for one answer to the first event that was queued at
// `stage`.
pub spec fn is_after<Event: Owned>(
  before: [Station<Event>],
  after: [Station<Event>],
  stage: Int,
  answer: Turn<Event>,
) -> Bool {
  after.size == before.size and every i, station in before {
    if i == stage {
      station.queued.size > 0
        and identical(after[i].kept, answer.kept)
        and identical(after[i].queued, answer.again + station.queued[1..])
    } else if i == stage + 1 {
      identical(after[i].kept, station.kept)
        and identical(after[i].queued, answer.out + station.queued)
    } else {
      identical(after[i], station)
    }
  }
}

proof fn same_so_far<Event: Owned>(
  upgrades: Upgrades<Event>,
  a: [Station<Event>],
  b: [Station<Event>],
  later: [Item<Event>],
  stage: Int,
) {
  require 0 <= stage <= upgrades.list.size, a.size == upgrades.list.size + 1, b.size == a.size
  require every i in 0..=stage { identical(a[i], b[i]) }
  claim identical(reaching(upgrades, a, later, stage), reaching(upgrades, b, later, stage))

  if stage > 0 { same_so_far(upgrades, a, b, later, stage - 1) }
}

// Two stories that only differ at `from` by a leading report still do so at each later stage.
proof fn same_from_here<Event: Owned>(
  upgrades: Upgrades<Event>,
  a: [Station<Event>],
  a_later: [Item<Event>],
  b: [Station<Event>],
  b_later: [Item<Event>],
  report: [Line<Event>],
  from: Int,
  stage: Int,
) {
  require 0 <= from <= stage <= upgrades.list.size,
    a.size == upgrades.list.size + 1,
    b.size == a.size
  require identical(a[from].kept, b[from].kept),
    every i in from + 1..a.size { identical(a[i], b[i]) }
  require report.size == 0
    or (report.size == 1
      and report[0] is not :event(_)
      and every i in from + 1..a.size { a[i].queued.size == 0 })
  require identical(
    reaching(upgrades, a, a_later, from),
    report + reaching(upgrades, b, b_later, from),
  )
  claim identical(
    reaching(upgrades, a, a_later, stage),
    report + reaching(upgrades, b, b_later, stage),
  )
  decreases stage

  if stage > from {
    same_from_here(upgrades, a, a_later, b, b_later, report, from, stage - 1)
  }
}
