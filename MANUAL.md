# Manual

Read [README.md](README.md) first. The examples here build on the one there.

## Upgrades

Every event passes through each upgrade once, in the order that you declared them, so a later
upgrade sees what an earlier one made. A function rejects an event by
`fail Refusal { reason: "…" }`, except for `is_current`, `starts`, `memory` and a fallback, which
can't fail.

Each upgrade needs its own name, since that's how a checkpoint knows it. A declaration fails with
`NameTaken`, and adds nothing, if an earlier upgrade of any kind has exactly that name.

| Declare | What your functions return |
|-|-|
| `rewrite(name, f)` | The new event, or none to leave it alone. |
| `split(name, f)` | The pieces in order, or none to leave it alone. |
| `drop(name, f)` | True to leave the event out. |
| `carry(name, memory, fill)` | `fill(earlier, event)` rewrites an event, given the one that's being carried for its entity, if any. `memory(outcome)` then says whether to `:remember` the outcome, `:keep` the earlier one or `:forget` it. |
| `combine(name, starts, join, fallback)` | `starts(event)` is true of a first part. `join(parts, next)` says of each later event of that entity that it's `:unrelated`, another `:part`, the last part (`:complete(combined)`), or a sign that there are no more (`:ended(combined)`). `fallback` is optional. |

A combined event takes the place of its first part. That entity's other events wait behind it, and
other entities' events go past.

## Reading

| Call | What it does |
|-|-|
| `push(stored)` | Adds the next stored event. Fails with `OutOfOrder` unless its position is higher than the last, or with `StreamEnded` after `end`. |
| `end()` | Says that the stream has ended, so that the remaining fallbacks come out of `next`. A checkpoint remembers it, and it's harmless to repeat. |
| `next()` | Returns an event with its `entity`, `sources` and `number`, or none if it needs more of the stream. Fails with `Stuck` if an upgrade refuses an event, or it ends up in an old format. That stops the read, for every entity. |
| `skip(report)` | Takes the `Stuck` that `next` failed with, gives up on that event, and returns it. Returns none, and removes nothing, unless `next` would now fail with an equal report. |
| `checkpoint()` | Returns all that `Reader.resume` needs. It saves as JSON or as bytes, if your events do. |
| `Reader.resume(upgrades, checkpoint)` | Carries on from a checkpoint, with the same upgrades or [more at the end](#changing-the-list-of-upgrades). Fails with `:other_upgrades`, `:damaged` or `:missed_events`. |
| `finish()` | Fails with `:unfinished(list)` if combinations are open, or `:unread` if you haven't taken everything from `next`, including any fallback that's due. It completes nothing. |
| `unfinished()` | Lists the open combinations, each with its parts and the events that wait behind it. |
| `abandon(entity)` | Gives up on a combination without its fallback, returns it, and lets the events behind it out. Fails with `:unread` whenever `finish` would, unless the read is stuck on that entity. |

A report gives an event's entity, its sources and why it's stuck, so two pieces of one split can
have equal reports. `skip` can't tell those apart: given the same report twice, it gives up on both.

An unread event may be the one that completes a combination, so read until `next` returns none
before each `abandon`. The events that one `abandon` lets out are unread too. To get past a part
that's refused, you can also abandon the entity whose event `next` has just failed on.

Save a checkpoint in the same transaction as the work that you did for the events before it. If you
can't, events since the last checkpoint come again after a crash, with the same `number`, as long as
you have the same upgrades, and skip and abandon at the same points. A position won't identify them,
since the pieces of a split share one.

A read counts 2^56 events at most, across all of its restarts. `next` panics on the one after that.

## When a last part never comes

A combination that never gets its last part holds up its entity for good, unless it has a
*fallback*. That's a function that's given the parts so far, and makes the combined event from them.
Give it a *limit* to say how long to wait, and call `end` once nothing more will be stored. With
README.md's example, and `Fallback` imported too:

```stet
fn without_town(parts: [Event]) -> Event {
  :street(street) = parts[0] else panic("an address starts with its street")
  :addressed("{street}, ?")
}

fn main() {
  var upgrades = Upgrades<Event>.new(is_current)
  upgrades.combine("addresses", is_street, join_address, Fallback { make: without_town, limit: 3 })

  var reader = Reader.new(upgrades)
  reader.push(Stored { position: 1, entity: "ann", event: :street("Elm St") })
  reader.push(Stored { position: 2, entity: "ann", event: :added("tea") })
  reader.push(Stored { position: 5, entity: "bob", event: :street("Oak Rd") })
  print_ready(edit reader)  // Ann's town had until position 4, and the read has reached 5.

  reader.end()
  print_ready(edit reader)  // Bob's had until 8, but now it can't come.
  reader.finish()
}
```

It prints:

    ann addressed("Elm St, ?") [1]
    ann added("tea") [2]
    bob addressed("Oak Rd, ?") [5]

**A limit counts positions, gaps included, and not time.** Every entity's positions count, so a busy
stream uses a limit up quickly, and in a quiet one nothing falls back. A limit is 0 or more. Leave
it out to wait until the end.

- A combination's *deadline* is its first source plus the limit. An event whose first source is
  beyond that is never offered to it.
- It falls back when `next` reaches a stored event beyond the deadline, whoever's it is, before that
  event is upgraded. Pushing isn't reaching, so a part that's in time joins however much you've
  pushed.
- After `end`, once everything has been read, every combination that has a fallback is due.
- It waits while its entity has a newer combination open, which may hold its last part. Then it's
  offered the events that were in time, and falls back with no further push.
- If several are due, the earliest deadline goes first, and then the older combination. Those with
  no limit go last. Each is followed by the events that it held up, which may combine in turn.

The fallback's event is like any combined event: it has all the parts' sources, meets the later
upgrades, and can get stuck. A part that comes too late is an event by itself, so it gets stuck in
its old format unless a later upgrade deals with it.

You can add, change or remove a fallback or a limit before resuming. It then applies to the
combinations that are already open, which keep their parts.

## Changing the list of upgrades

**Put each new rewrite, split or drop at the end of the list, and your saved checkpoints still
work.** `resume` needs a list that begins with exactly the checkpoint's upgrades, by kind, name and
order.

| Change | Does a checkpoint survive it? |
|-|-|
| Adding rewrites, splits or drops at the end | Yes |
| Adding a carry or a combine at the end | Only if no event has come out |
| Changing `is_current`, or an upgrade's functions | Yes |
| Adding, changing or removing a fallback or a limit | Yes |
| Inserting an upgrade before one of the checkpoint's | No |
| Removing, renaming or moving one of them, or changing its kind | No |

If it doesn't, you have to read the stream from its start. An added carry or combine would need the
events that `next` has already returned, so `resume` fails with `:missed_events(upgrade)`, which
names the first of them. After the other changes it fails with `:other_upgrades(saved, declared)`,
which has both lists. A checkpoint that's damaged for its own list fails with `:damaged`, whatever
you've added.

Each event that the checkpoint holds goes on from where it was, and then meets the added upgrades in
order. That includes the remaining pieces of a split, the events behind a combination, and an event
that's stuck in an old format. So to get past one of those, add an upgrade that deals with it. With
README.md's example:

```stet
fn is_town(event: Event) -> Bool { event is :town(_) }

fn main() {
  var reader = Reader.new(shop_upgrades())
  reader.push(Stored { position: 1, entity: "ann", event: :town("York") })
  reader.push(Stored { position: 2, entity: "ann", event: :added("tea") })
  print_ready(edit reader) catch stuck { Console.print("{stuck}") }

  var longer = shop_upgrades()
  longer.drop("stray towns", is_town)
  var resumed = Reader.resume(longer, reader.checkpoint())
  print_ready(edit resumed)
  resumed.finish()
}
```

It prints:

    the event of ann from [1] is still in an old format after the last upgrade
    ann added("tea") [2]

- The position, the open combinations, the carried values and the end of the stream are kept.
- The remaining events are those of a read that had the longer list all along.
- Events that were dropped, skipped or abandoned haven't come out, and an added upgrade never sees
  them. So if an added carry or combine needs one that you skipped, read from the start.
- Numbers go on from the checkpoint's. After an added split, drop or combine, a read from the start
  or from another checkpoint may number the same events differently.
- A checkpoint that you save afterwards belongs to the longer list, so the shorter one refuses it.

## Raising a record's version

A checkpoint saves the `version` of each record in your events (`stet doc HOW.migrate`). When a
later release reads it, each event is converted once, just as a stored one is. That includes the
parts of a combination, the events behind it and carried values.

As JSON, that's so wherever you put the checkpoint. As bytes, it's so for one that's by itself, in
Stet's store, or in a record of yours that says `is_saved = true`. **Bytes have no versions in a
record that doesn't say that,** so `stet check` stops a release that raises one there.

If you use `stet accept`, `stet check` may ask you to vouch for `Versioned` whenever your event type
changes. That's only the wrapper that writes a checkpoint's versions in JSON, so accept it with
`Versioned:same`.

## Costs

A reader holds its open combinations, the events behind them, and one event for each entity and
`carry` until you `:forget` it. A checkpoint copies all of that, and costs no more for what the
reader once held.

Two million events go through five upgrades in about 0.4 s. A million combinations open at once,
with a restart, take about 2 s and 330 MB. An event is offered to each combination that it waits
behind, so *n* overlapping ones in a single entity cost *n*² steps, or about 0.5 s for 5,000. That
goes for those that fall back too.

With limits, a million events take about 0.5 s while 100,000 combinations are open throughout.

If you combine *n* events and split the result, each piece has all *n* sources. The reader keeps
them once, and so does a report, in which a waiting event's `sources` is a `Frozen` list. Gathering
200,000 such pieces again takes about 25 ms. But `next` and a saved checkpoint spell the sources out
for each piece. So 100,000 pieces that all come out take about 4 s, and a checkpoint in the middle
of 5,000 takes 120 MB as JSON.

A part whose position falls among those that a combination already has moves the later ones up. That
only shows if a long combined run goes on to gather the events between its parts, one at a time:
100,000 events take 0.3 s that way, and 400,000 take 4 s.

## Moving from an earlier version of the package

If you've recorded your saved types, run `stet accept` again before your next release. Whether it
needs any words depends on the version that you recorded them with.

### From 2be80c5 or later

Your checkpoints already have versions, and are saved and read exactly as before. A plain
`stet accept` is enough, except in two cases:

- **You recorded your types with 76326e2,** and a record of yours that holds a checkpoint has an
  `upgrade`, or a default that makes one. That version declared some private fields differently.
- **An `upgrade` or a default of yours pushes to a reader, reads from one or resumes one.** Stet has
  then recorded the code that does that, which changes between versions. Just taking a new reader's
  checkpoint doesn't count.

In both, `stet check` stops with `old-bytes`. Your old data is still read as it was, so vouch for
each record that it names, all in one command. For a record called Progress, that's:

    stet accept Progress:same

### From before checkpoints had versions

`stet check` may ask you to vouch for `Versioned`, `Combination` and `Checkpoint`. A combination is
saved as it always was, so give `stet accept` each `:same` that check prints.

**An earlier checkpoint doesn't say its versions, unless it was in a store or a saved record.** They
aren't guessed, so its events are read as your current version, and aren't converted. Resume it and
save a new one *before* you raise a version, or else read the stream from its start.

Earlier JSON is still read as a `Checkpoint`, and so is a store's row. Other earlier bytes aren't,
unless their record doesn't say `is_saved`. Read them as an `EarlierCheckpoint`:

```stet
checkpoint = bytes.try_decode<Checkpoint<Event>>(saved)
  else bytes.try_decode<EarlierCheckpoint<Event>>(saved)?.into_checkpoint()
```

If they're in a saved record of yours, give that a new version:

```stet
data Progress { checkpoint: Checkpoint<Event> }
data ProgressV1 { checkpoint: EarlierCheckpoint<Event> }

Progress is Bytes {
  is_saved = true
  version = 2

  fn upgrade(take old: ProgressV1) -> Progress {
    Progress { checkpoint: old.checkpoint.into_checkpoint() }
  }
}

ProgressV1 is Bytes
```

`stet check` then prints the words that `stet accept` needs. For the first it's `Checkpoint:lost`,
though nothing is, and for the second `Checkpoint=EarlierCheckpoint` and `Progress:same`.
