# upgrader

A system that keeps every past event eventually has to read formats that it no longer writes. This
Stet package upgrades such a stream as it's read. You declare upgrades that rewrite, split, drop or
combine events, or carry a value forward from an earlier one. You get back events in the current
format, each with the positions that it came from, and you can take a checkpoint after any of them.
The package does no input or output, so it works with any event store.

## How to use it

Add it with `stet add DIR scope/upgrader`, where DIR is this folder. This program splits baskets
into items, combines a street with a later town, and restarts in the middle.

```stet
import json { Json }
import scope/upgrader { Checkpoint, Join, Reader, Stored, Upgrades }

// One type holds every format, old and new.
type Event = street(Text) | town(Text) | basket(List<Text>) | addressed(Text) | added(Text)

Event is Json

fn is_current(event: Event) -> Bool { event is :addressed(_) | :added(_) }

fn to_items(event: Event) -> List<Event>? {
  :basket(items) = event else return none
  items.map(item => Event.added(item))
}

fn is_street(event: Event) -> Bool { event is :street(_) }

fn join_address(parts: [Event], next: Event) -> Join<Event> {
  (:street(street), :town(town)) = (parts[0], next) else return :unrelated
  :complete(:addressed("{street}, {town}"))
}

fn shop_upgrades() -> Upgrades<Event> {
  var upgrades = Upgrades<Event>.new(is_current)
  upgrades.split("baskets", to_items)
  upgrades.combine("addresses", is_street, join_address)
  upgrades
}

fn print_ready(edit reader: Reader<Event>) {
  while reader.next() is some(each) { Console.print("{each.entity} {each.event} {each.sources}") }
}

fn main() {
  var reader = Reader.new(shop_upgrades())
  reader.push(Stored { position: 1, entity: "ann", event: :street("Elm St") })
  reader.push(Stored { position: 2, entity: "bob", event: :basket(["tea", "jam"]) })
  print_ready(edit reader)
  saved = json.encode(reader.checkpoint())

  // After a restart, push the stored events that come after `resumed.position()`.
  var resumed = Reader.resume(shop_upgrades(), json.decode<Checkpoint<Event>>(saved))
  resumed.push(Stored { position: 3, entity: "ann", event: :town("York") })
  print_ready(edit resumed)
  resumed.finish()  // This fails if a combination is unfinished, so always end with it.
}
```

It prints:

    bob added("tea") [2]
    bob added("jam") [2]
    ann addressed("Elm St, York") [1, 3]

This program releases as it stands, but `stet release` fails once you add a claim to it. See
[Limits](#limits).

Every event passes through each upgrade once, in the order that you declared them. A combined event
takes the place of its first part. That entity's other events wait behind it, and other entities'
events go past. If a last part may never come, give the combine a *fallback*, which makes the event
from the parts so far once a limit has passed or you've called `end`.

If an upgrade refuses an event, or the event ends up in an old format, `next` fails with `Stuck`.
That stops the read for every entity, until you `skip` the event or resume with upgrades that deal
with it. To give up on a combination, call `abandon`.

Save a checkpoint in the same transaction as the work that you did for the events before it. Put
each new rewrite, split or drop at the end of the list, and your saved checkpoints still work.

[MANUAL.md](MANUAL.md) describes each upgrade and call, fallbacks, what you can change between
releases, and the costs. [demo/main.stet](demo/main.stet) uses all five kinds of upgrade and a
fallback, and reads a store a page at a time. Run it with `stet run demo/main.stet`.

## What's proved

These hold whatever your upgrades' functions do. They're proved with `Int` as the event type, since
the package never looks inside an event. They're about calls that return, so they don't rule out a
panic. They're also about a checkpoint in memory, and saving one is only tested.

- **Each entity gets what it would get alone.** [meaning.stet](meaning.stet) defines that, by
  running the upgrades in turn over one entity's events. `next` gives exactly those events, sources
  and refusals, if you skip each one that's stuck and abandon none of that entity's combinations. It
  does so however you mix pushes, reads and restarts, and whatever other entities store, skip or
  abandon. So no event is lost, repeated or altered, and no entity's combination holds up another's
  events.
- **Each entity's events keep their order.** A later one never has an earlier first source.
- **Resuming gives each entity the same remaining events.** A reader's checkpoint is always accepted
  with the same upgrades. The next number is the same too, and so is any fallback that's due.
- **An added upgrade misses nothing that a checkpoint holds,** and no event meets an upgrade twice.
  With upgrades added at the end, a reader's checkpoint is refused exactly if one of them is a carry
  or a combine and an event has come out.
- **An unfinished combination is reported.** `finish` succeeds exactly when no event is unread and
  no combination is open. Once the rest has been read, it lists every open combination, oldest
  first, with its parts and the events behind it.
- **A fallback is never early.** A combination doesn't fall back while a part that's in time could
  reach it, and a late part never joins it. Once `next` has returned none, no fallback is due. The
  search among those that are due finds the earliest deadline, and then the oldest combination.
- **`skip` only removes the event that its report describes,** and always does so straight after
  `next` has failed with that report.
- **`abandon` only gives up an entity's newest combination,** and puts the events behind it back in
  order. It succeeds exactly when nothing is unread, or the first unread event is that entity's and
  can go no further.
- **`resume` refuses a checkpoint that contradicts itself.** That covers an entity's events that are
  out of order, an event from after its position, a missing position, and an event, a combination or
  a carried value that doesn't fit its own upgrades.
- `push` fails exactly when the stream has ended or a position doesn't rise, and then changes
  nothing. Each event's `number` is one more than the last. No two upgrades have the same name.

Every event from `next` passes your `is_current`, which is checked on every call.

## What's only tested

- A slow model checks that meaning.stet is what you'd expect of your upgrades. It's compared with
  generated reads that have refusals, skips, abandons, fallbacks, restarts and added upgrades.
- Another model checks how different entities' events and fallbacks are interleaved, and that their
  order and numbers don't depend on how you mix pushes, reads and restarts.
- Generated reads and saved samples check saving a checkpoint as JSON or bytes, and converting its
  events once to a record's new version. A checkpoint in Stet's store was only tried by hand.
- Small programs check that saved types which were recorded with 2be80c5 need no edit or vouching
  with this version. The [manual](MANUAL.md#moving-from-an-earlier-version-of-the-package) has the
  two cases that do need vouching.
- Generated reads check that one with added upgrades gives the rest of one that had them all along,
  and that `skip` takes an event exactly when `next` would fail with an equal report.
- Other tests check that `next` returns, that a stuck event stops every entity, that each kind of
  declaration reports a name that's taken, and how `resume` tells lists of upgrades apart.
- Large reads check that a split's pieces share their sources, that a checkpoint is cheap again once
  a reader has caught up, and that long runs and many open combinations stay quick. The times below
  and in the manual were only measured.

## Limits

These can give you a wrong event, or lose one.

- **A first part takes the next last part, even another's.** In the example above, a street with no
  town takes the next move's town, so Elm, Oak, York gives "Elm, York". To prevent that, have `join`
  return `:ended` at a second street.
- **A mended `join` never sees the events that already wait.** Say it called the city York
  unrelated, and you resume with one that takes a city as a town. Elm stays open and joins the next
  city, Bath, and York then gets stuck. Resume from a checkpoint from before York was read instead.
- **`abandon` can lose a combination that would have completed.** It's allowed whenever the read is
  stuck on that entity. If a refused voucher lies between a street and its town, abandoning gives up
  the street, and the read is still stuck on the voucher, and then on the town. Skip the voucher
  instead.
- **An added upgrade never sees an event that was skipped, dropped or abandoned.** If you skip a
  currency and then add a carry of currencies, `resume` may succeed, and later payments have none.
  Read from the start instead.
- **A checkpoint has no checksum.** `resume` accepts damage that leaves it consistent, such as an
  event that was altered, removed or repeated, or a position that was moved. The order of events
  across that restart isn't guaranteed either. If your storage can damage a checkpoint, save a
  checksum with it.

These can stop you, or slow you down.

- **An added upgrade doesn't get past a refused event,** since the event never reaches it. Mend the
  function that refuses it, or skip it. Adding an upgrade only helps with an old format.
- **`stet release` can fail for a program with few kinds of upgrade,** if the program has a claim of
  its own or an event with a second version. Stet then proves this package's claims again, which
  takes about a minute, and gets stuck. That happened with no upgrades, with one rewrite and with
  one combine. It also stops the example above once a claim is added. The demo, which has every kind
  and a fallback, releases with a claim added.
- **One busy entity with missing last parts is slow, even with a limit.** Each event is offered to
  every combination that it waits behind. A million events with 1% of the towns missing took 7 s
  with a limit of 1,000, and 32 s with 10,000. An ordinary million takes well under a second.
- **A large carried value is slow under `stet run`.** Carrying 10,000 prices made a read 10 to 60
  times slower than carrying one. A build or a release isn't affected.
