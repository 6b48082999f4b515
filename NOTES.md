# Notes

## Open questions
- **Is an event still stuck once `abandon` has let others out ahead of it?** It isn't, since those are unread and may complete or open a combination. So a second `abandon` fails as unread until `next` has failed again, even if it then fails on the same event. The alternative is for `abandon` to read ahead, on a copy of the reader.
- **Where does a combined event go, if its entity has other events between its parts?** With parts A and B and another event X, stored as A X B, X can't stay both after A and before B. The combined event takes the place of its first part, so X waits and comes out after it. If X sets the same thing as B, X's value then wins, though B was stored later. An upgrade for which that's wrong can end the combination at X, or refuse X.
- **May a value be carried from one entity to another?** The spec doesn't say. It may not, so that one customer's data can't end up in another's events.
- **Should a checkpoint outlive a change to the list of upgrades?** It's refused, since what it holds was worked out by the old list. The stream then has to be read from its start.
- **Should an event that can't be upgraded stop every entity, or only its own?** It stops the whole read until it's skipped, so that it can't be overlooked.
- **Should a checkpoint carry a checksum?** It has none, since adding one changes a saved format. So `resume` refuses one that would break an entity's order or have a held event pushed again, but accepts one whose damage leaves it consistent. In one small checkpoint saved as bytes, that was 91 of the 1,128 ways to flip a bit.
- **Should the end of the stream complete a combination that only waits for `:ended`?** It doesn't, and the combination is reported. So an entity's last run never comes out unless another of its events follows, and `abandon` returns the parts without the later upgrades. The alternative is a call that closes such combinations.
- **Should the saved format list a split's sources just once?** It repeats them for each piece, which is large if the split event was combined from thousands (see Costs in README.md). Sharing them changes a saved format.

## Rules that must always hold
1. Resuming from a checkpoint gives me the same remaining events as an uninterrupted read, even from the middle of a split or a combination.
2. Each entity's events keep their order.
3. An unfinished combination at the end of the stream is reported, along with the events that wait behind it.
4. No event disappears unless I said so, and each event tells me which stored events it came from.
5. I'm never handed an event in an old format.
6. One entity's combinations and carried values never change, join or hold up another's events.
7. `abandon` never gives up on a combination while events are unread, unless the read is stuck on that entity.
8. `skip` only ever removes the event that its report describes.
9. A resumed reader answers `skip` and `abandon` as an uninterrupted one does.
10. No two upgrades have the same name, so a checkpoint never gives one of them another's values.

## Other rules
- Positions are shared by the whole stream, and may be any Ints, with gaps. A resumed reader refuses one that it had already taken.
- An upgrade can't move an event to another entity, so the pieces of a split keep theirs.
- An event that was carried forward isn't listed in the sources of the events that it helped to fill in.
- An entity has one combination open in each upgrade at a time. A second first part waits, and opens its own once the first is done, so the older one gets first choice of the later events.
- If an entity has combinations open in several upgrades, `abandon` takes the newest, since the events that it releases may finish the others.
- `abandon` also works just before `next` fails, if the first unread event is that entity's and its very next step would fail. To find out, it calls that one function of mine.
- `skip` runs the upgrades as far as `next` would, even if it then returns none. That emits and loses nothing, but can change the checkpoint, and what `finish` and `unfinished` say.
- A checkpoint knows its upgrades only by their kinds, names and order. So a function can be mended before resuming, and renaming an upgrade makes old checkpoints invalid. One whose upgrades shared a name can't be resumed at all.
- A mended function is tried on the event that it had refused. An event that was stuck in an old format is already past every upgrade, so it takes an earlier checkpoint.
