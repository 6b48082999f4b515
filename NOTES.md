# Notes

## Open questions
- **Where does a combined event go, if its entity has other events between its parts?** With parts A and B and another event X, stored as A X B, X can't stay both after A and before B. The combined event takes the place of its first part, so X waits and comes out after it. An upgrade for which that's wrong can end the combination at X, or refuse X.
- **May a value be carried from one entity to another?** The spec doesn't say. It may not, so that one customer's data can't end up in another's events.
- **Should a checkpoint outlive a change to the list of upgrades?** It's refused, since what it holds was worked out by the old list. The stream then has to be read from its start.

## Rules that must always hold
1. Resuming from a checkpoint gives me the same remaining events as an uninterrupted read, even from the middle of a split or a combination.
2. Each entity's events keep their order.
3. An unfinished combination at the end of the stream is reported, along with the events that wait behind it.
4. No event disappears unless I said so, and each event tells me which stored events it came from.
5. I'm never handed an event in an old format.
6. One entity's events never change, join or hold up another's.
