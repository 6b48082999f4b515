# Reviews

## 2027-01-07, of 48f8572

I found four bugs. None is in the order or the content of what the upgrades make.

### What I tried
From separate projects that import the package, or from tests that weren't committed:

- 6,000 random reads of 120 calls, each beside a twin that restarted after every call. They had
  four entities, positions at both ends of Int, skips, abandons, changed fallbacks and added
  upgrades. The twins always agreed.
- 54,000 checkpoints with digits altered. Each was refused, or was read on without a panic.
- Ten event types (optionals, NaN, empty records, raw JSON and others) with odd entity names, in
  both saved forms. All resumed exactly, and no checkpoint that was cut short could be decoded.
- An event type that changes between saving and resuming, and `stet release` of importers.
  README.md's three examples and the demo print what they should, and release.
- Times and memory for large reads, changing one thing at a time.
- Making a rewrite's refusal be ignored. The proofs caught it.

### Bugs

**1. A checkpoint forgets its events' versions, so a resumed read silently gives a wrong amount.**

Input: in release 1 the event type is `pub data Payment { amount: u32 }`, in dollars, with
`pub Payment is Json { is_saved = true }`. Store a payment of 2, push it at position 1, and before
reading it save `json.encode(reader.checkpoint())`, as README.md does. Release 2 changes to cents in
Stet's usual way (`stet doc HOW.migrate`): `version = 2`, and an `upgrade` that multiplies by 100.
It resumes from `json.decode<Checkpoint<Payment>>(saved)`, with the same list, and calls `next`.

Right answer: 200, which is what release 2 gives when it reads the stored event from the start.
SPEC.md says that resuming gives the same remaining events, and README.md that a checkpoint saves if
your events do. A refusal would at least be safe.

What it did: it gave 2, as cents. `stet check` and `stet accept` passed in both releases.
`json.decode_saved` and bytes give 2 as well, though if the type also has a line for Bytes and was
accepted, `stet check` does stop release 2. Inside a record of the user's own that says
`is_saved = true`, the checkpoint gives 200, but README.md doesn't ask for one.

**2. Once a reader has held many events, every later checkpoint is slow, though it holds nothing.**

Input: one combine, of a street with a later town. Ann stores a street, a million payments and a
town, and all are read, so that `finish` succeeds. Then, 2,000 times, push one payment, read it, and
take `json.encode(reader.checkpoint())`, as README.md advises for each transaction.

Right answer: about a millisecond in all. Each checkpoint is 119 bytes, and README.md says that a
checkpoint copies what the reader holds. A reader that's resumed from one of them takes under 1 ms
for the same 2,000.

What it did: it took 71 s, or 36 ms for each. Pushing a million events before reading any has the
same effect (76 s), and 100,000 in either way gives about 4 s. After a million combinations have
opened and closed, or a million carried values have been forgotten, it's 1.2 s.

**3. Combining the pieces of a gathered batch takes memory in the square of its rows.**

Input: the upgrades are a combine that gathers a begin, its rows and a commit into a batch; a split
of the batch into one piece for each row, streets and towns in turn; a combine of a street with a
town; and a combine of a first name with a last name. Ann stores a first name, a begin, 40,000 rows
and a commit. Read, store her last name, and read again.

Right answer: some tens of megabytes. README.md says that the reader keeps such a batch's sources
once, and all 20,000 addresses have the same ones. Without the combine of addresses, 20,000 rows
take 13 MB at most.

What it did: it gave the right number of events, but took 6.1 GB. 20,000 rows take 1.5 GB, and
10,000 take 390 MB. At that rate README.md's batch of 100,000 would need 38 GB.

**4. A program that has no upgrades yet can't be released if it has a claim of its own.**

Input: an importer whose `is_current` is always true, and that declares no upgrade, as on its first
day. It pushes an event, resumes from `reader.checkpoint()`, reads and finishes. One of its own
functions, which doesn't use the package, has a true claim. Run `stet release`.

Right answer: a release, as there is without that claim, or with one rewrite declared, or with an
`is_current` that can be false.

What it did: after 74 s it failed with "upgrader.stet:142: not proved: its proof doesn't get past
`call_stored_`", which Stet says may be a gap of its own. The program of bug 1 fails in the same
way with no claim, given such a list. Small importers whose release did pass took 60 to 140 s the
first time if they had such a claim or a versioned event, and 2 s or less if they had neither.

### Known gaps that could hurt, for the owner to decide

- **Missing last parts make a busy entity slow, even with a limit.** One entity stores a street, a
  town and a payment over and over, a million events in all, and 1% of the towns are missing. That
  takes 9 s with a limit of 1,000, and 44 s with 10,000. README.md gives the cost of overlapping
  combinations as 0.5 s for 5,000, but each event that waits behind them pays too. The ticket for
  limits asked for a million events in a few seconds. Is that meant for one entity as well?
- **A street with no town takes the next move's town,** unless a limit has run out or `join` ends
  it. Elm, Oak, York gives "Elm, York" and "Oak, ?". NOTES.md has the rule, but README.md's example
  has this flaw and doesn't say so, and users will copy it.
- **An added carry gives other results than a read from the start, with no warning.** Ann's name is
  read, a carry of names is added, and her next payment has no name. This is NOTES.md's open
  question.
- **Damage that leaves a checkpoint consistent loses events silently.** With a waiting payment
  removed, the read finishes without it. With the position changed from 3 to 8, it's accepted, and
  the user would never push 4 to 8. The owner has already chosen to have no checksum.

## 2027-01-08, of 70397b7

I found one more bug, which is about time. The code is as it was for the review above, so I looked
elsewhere, and didn't try its four bugs again.

### What I tried
From separate projects that import the package:

- 50,000 random streams, with up to eight upgrades and six entities, gaps, refusals and fallbacks.
  Each was read three ways: after every push, only after the end, and at random, with repeated
  pushes, false reports to `skip`, and restarts from bytes or from JSON with its keys sorted. Stuck
  events were skipped, or their entities abandoned. The three always agreed. So they did for 2,000
  of the streams as JavaScript.
- A server that keeps its checkpoint in a row of Stet's store, with eight callers at once, and
  killed between rounds. Every event came out once.
- Events with a JSON tag field, no tag, unknown cases, or 250 levels of nesting. All resumed
  exactly. A checkpoint of 1.4 GB resumed too.
- Moving an importer that had accepted its saved types to this version. From before fallbacks and
  from before added upgrades, it passes. From the first version (62a4681), `stet check` stops and
  asks the user to vouch for the old data.
- `stet release` of the package, and of an importer with `must only panic explicitly`, and
  `stet prove deps`. All passed.
- Functions mended before resuming, and times and memory for large carried values, many abandons
  and large batches.

### Bugs

**1. Gathering a batch's pieces into one event takes time in the square of its rows.**

Input: the upgrades are a combine that gathers a begin, its rows and a commit into a batch; a split
of the batch into a header, a line for each row and a footer; and a combine that gathers those into
one invoice. Ann stores a begin, 200,000 rows and a commit. Read it in a release.

Right answer: one invoice, in well under a second. Only one event comes out, so its sources are
spelled out once. It takes 0.1 s if a rewrite makes the same invoice from the batch, and less with
these three upgrades if the batch was stored as one event. README.md's Costs blame only spelling the
sources out for each piece, overlapping combinations, and gathering the events between a run's parts.

What it did: it gave the right invoice after 82 s, in one call of `next`. 50,000 rows take 5 s,
100,000 take 25 s, and I stopped 300,000 after 200 s. Unlike bug 3 above, nothing waits, and 200,000
rows take only 33 MB.

### Known gaps that could hurt, for the owner to decide

- **A mended `join` never sees the events that already wait, so it joins the wrong ones.** With
  README.md's first example, ann stores street Elm at 1, and at 2 York as a `city`, a format that
  `join` calls unrelated. `finish` reports her address. Mend `join` to take a city, and resume: it's
  still unfinished. She stores street Oak at 10 and city Bath at 11, and reading gives "Elm, Bath"
  from [1, 11], before it fails on York. If a fallback with a limit of 3 is added too, it gives
  "Elm, ?", though York was in time. A read from the start gives "Elm, York" and "Oak, Bath".
  README.md says that a checkpoint survives a changed function, and doesn't warn of this.
- **Reporting one unfinished combination can take all the memory.** Ann stores a street with no
  town, and then a batch of 40,000 rows that's gathered and split, so its pieces wait. The read takes
  13 MB, and `finish` then takes 12 GB and 17 s, even if only its one-line message is wanted.
  At 20,000 rows, `finish` and `abandon` each take 3 GB. At that rate README.md's batch of 100,000
  would need 80 GB. Costs names `unfinished`, but neither of these calls, and every read is meant to
  end with `finish`. Resuming from such a checkpoint, without saving it, takes 36 s for 300,000 rows.
- **An added upgrade doesn't get past a refused event.** README.md says "to get past a stuck event,
  add an upgrade that deals with it". If a rewrite refuses a voucher, and a drop of vouchers is
  added, `next` fails as before. The advice only holds for an event that's stuck in an old format.
- **`abandon` can still lose a combination that would have completed.** Ann stores a street, a
  voucher that an earlier rewrite refuses, and a town. Once `next` has failed on the voucher,
  `abandon` gives up her street. The read is still stuck on the voucher, and then on her town. The
  owner allowed this in order to get past a refused part, but here no part was refused.
- **A large carried value is slow under `stet run`.** With a list of 10,000 prices carried, 100,000
  orders take 19 s, against 0.3 s with one price. A build or a release does a million in 0.1 s.
