# Notes

## Open questions
- **Is an event still stuck once `abandon` has let others out ahead of it?** It isn't, since those are unread and may complete or open a combination. So a second `abandon` fails as unread until `next` has failed again, even if it then fails on the same event. The alternative is for `abandon` to read ahead, on a copy of the reader.

## Rules that must always hold
1. Resuming from a checkpoint gives me the same remaining events as an uninterrupted read, even from the middle of a split or a combination.
2. Each entity's events keep their order.
3. An unfinished combination at the end of the stream is reported, along with the events that wait behind it.
4. No event disappears unless I said so, and each event tells me which stored events it came from.
5. I'm never handed an event in an old format.
6. One entity's combinations and carried values never change, join or hold up another's events.
7. `abandon` never gives up on a combination while events are unread, unless the read is stuck on that entity.
8. `skip` only ever removes the event that its report describes.
9. A resumed reader answers `skip` and `abandon` as an uninterrupted one does.
10. No two upgrades have the same name, so a checkpoint never gives one of them another's values.

## Other rules
- A combined event takes its first part's place. With parts A and B and another event X, stored as A X B, X comes out after the combined event, so its value wins over B's. An upgrade for which that's wrong can end the combination at X, or refuse X.
- Nothing is carried between entities.
- A checkpoint is refused once the list of upgrades changes. The stream then has to be read from its start.
- A stuck event stops every entity, so that it can't be overlooked.
- A checkpoint has no checksum, so `resume` accepts one whose damage leaves it consistent.
- A checkpoint repeats a split's sources for each piece.
- Reaching the end of the stream doesn't itself complete a combination. One that only waits for `:ended` is reported as unfinished, and `abandon` returns its parts without the later upgrades.
- A read counts 2^56 events at most.
- Positions are shared by the whole stream, and may be any Ints, with gaps. A resumed reader refuses one that it had already taken.
- An upgrade can't move an event to another entity, so the pieces of a split keep theirs.
- An event that was carried forward isn't listed in the sources of the events that it helped to fill in.
- An entity has one combination open in each upgrade at a time. A second first part waits, and opens its own once the first is done, so the older one gets first choice of the later events.
- If an entity has combinations open in several upgrades, `abandon` takes the newest, since the events that it releases may finish the others.
- `abandon` also works just before `next` fails, if the first unread event is that entity's and its very next step would fail. To find out, it calls that one function of mine.
- `skip` runs the upgrades as far as `next` would, even if it then returns none. That emits and loses nothing, but can change the checkpoint, and what `finish` and `unfinished` say.
- A checkpoint knows its upgrades only by their kinds, names and order. So a function can be mended before resuming, and renaming an upgrade makes old checkpoints invalid. One whose upgrades shared a name can't be resumed at all.
- A mended function is tried on the event that it had refused. An event that was stuck in an old format is already past every upgrade, so it takes an earlier checkpoint.
