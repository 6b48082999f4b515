# Notes

## Open question
Should rule 10 also cover a conversion or a default that pushes to a reader, reads from one or resumes one? That would take the reader's code exactly as 2be80c5 had it, which was slower, and it could never change again. For now such a program vouches, with the words in MANUAL.md.

## Rules that must always hold
1. Resuming from a checkpoint gives me the rest of an uninterrupted read, even from the middle of a split or a combination. The events, their order and their numbers don't depend on how I mix pushes, reads and restarts, and a restart changes no answer of `skip` or `abandon`. After added upgrades, either the checkpoint is refused or only the numbers may differ, and no event that it holds misses an upgrade or meets one twice. The exception is an event that I skipped: it hasn't come out, so a carry or a combine can still be added, and an upgrade that's added later never sees it.
2. Each entity's events keep their order.
3. An unfinished combination at the end of the stream is reported, along with the events that wait behind it.
4. No event disappears unless I said so, and each event tells me which stored events it came from. `skip` only ever removes the event that its report describes. `abandon` never gives up on a combination while an event is unread or a fallback is due, unless the read is stuck on that entity.
5. I'm never handed an event in an old format.
6. One entity's combinations and carried values never change, join or hold up another's events. Its events can bring another's fallback sooner, but never change its parts.
7. No two upgrades have the same name, so a checkpoint never gives one of them another's values.
8. A combination never falls back while a part that's in time could still reach it, and is never offered an event whose first source is beyond its deadline.
9. Each event in a checkpoint is converted to a record's new version exactly as a stored one would be, and never twice. A version that wasn't saved is never guessed.
10. If I recorded my saved types with 2be80c5, I have nothing to edit or vouch for, and one plain `stet accept` is enough. That holds even if my own record has a conversion or a default, so long as it does no more with a reader than take a new one's checkpoint. If I recorded them with 76326e2, I may have to vouch, but never to declare my data lost.

## Other rules
README.md and its manual, MANUAL.md, give the rest.

- With parts A and B and another event X, stored as A X B, X comes out after the combined event, so its value wins over B's. An upgrade for which that's wrong can end the combination at X, or refuse X.
- A checkpoint that's both damaged and for other upgrades is refused with both lists.
- Ending the stream doesn't count as `:ended`. A combination that only waits for that, and has no fallback, is reported as unfinished, and `abandon` returns its parts without the later upgrades.
- A combination that has a fallback stays open after the end, if its entity has a newer one that has none. It falls back once that's abandoned.
- After the end, a push fails as ended even if it's also out of order.
- Positions may be any Ints. A resumed reader refuses one that it had already taken.
- An upgrade can't move an event to another entity, so the pieces of a split keep theirs.
- An event that was carried forward isn't listed in the sources of the events that it helped to fill in.
- An entity has one combination open in each upgrade at a time. A second first part waits, and opens its own once the first is done, so the older one gets first choice of the later events.
- If an entity has combinations open in several upgrades, `abandon` takes the newest, since the events that it releases may finish the others.
- `abandon` also works just before `next` fails, if the first unread event is that entity's and its very next step would fail. To find out, it calls that one function of mine.
- Once `abandon` has let events out, the read isn't stuck until `next` fails again, so a second `abandon` fails as unread.
- `skip` runs the upgrades as far as `next` would, even if it then returns none. That emits and loses nothing, but can change the checkpoint, and what `finish` and `unfinished` say.
- A checkpoint whose upgrades shared a name can't be resumed at all.
- A mended function is tried on the event that it had refused. An event that was stuck in an old format is already past every upgrade, so it takes an added upgrade, or an earlier checkpoint.
- If upgrades are added to a read that's stuck on an old format, `resume` runs them as far as `next` would. Otherwise it calls none of my functions, so an event that a checkpoint holds is unread until it has been through the added ones. That includes one that `skip` had only made ready, and a stuck one in a checkpoint from before those had versions.
- A combination that's due doesn't wait for a newer one that a late event would open. Say a first name at 1 has the deadline 3, and waits for a street at 2, which holds up a second street at 5. Once the first street has closed, the name falls back before the second opens.
- After a limit is added or lowered, what a fallback held up goes before another entity's earlier deadline, even if that includes a second fallback.
- A fallback or a limit that's added before resuming doesn't interrupt an event that the read has already reached, even one that's stuck. Other entities' fallbacks come after it. A checkpoint that was saved with no fallbacks only shows an event as reached once it's past the first upgrade.
- A version of the package from before checkpoints had versions can't read one that's saved now.
