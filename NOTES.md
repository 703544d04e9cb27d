# Notes

## Open questions
None.

## Rules that must always hold
1. Honest offices and observers all finish with the same entries, down to the two batches under a faulty sender, whatever the colluders send, to whom, and how late.
2. Every honest office's batch is in every list, exactly as it was announced.
3. An honest office is never marked as having sent two batches.
4. A batch first heard in a given round counts only with at least that many distinct offices' endorsements, starting with its sender's. An observer needs one more for a late chain.
5. A sender caught announcing two batches is recorded as faulty, and none of its batches is counted. The two that are shown under it are different, and it really announced each in time. Nothing is shown on the strength of a refused chain.
6. Nobody can endorse in an honest office's name, or move its endorsement to another batch or sender.
7. An observer has no batch and no entry, endorses nothing, and doesn't know who colludes.
8. Observers, late moves and `--list` change nothing that's printed for a run that doesn't use them, down to the trace's order and the network's counts.
9. A list says "more than two" exactly when the sender announced three or more different batches in time, whoever was told and however late. A repeat, or a batch that only came by a refused chain, isn't a third.
10. The two batches that are shown have different counts, or a line that truly says where they first differ.

## Other rules
- A list is in the order of the scenario's offices, and a batch keeps its comments in order. Two batches are the same only if they have the same comments in the same order.
- An office with no comments announces an empty batch, which isn't the same as being silent.
- A chain that repeats a name or has any forged one is refused whole, even if the rest would be enough.
- An endorsement covers the sender and the batch, and not its place in a chain, so colluders may reorder or shorten a chain.
- Colluders can use an honest endorsement in the round in which it's made. So a `frame` whose comments are the same as its victim's, as when neither has any, forges nothing and isn't refused.
- A faulty sender's entry shows the first two, in dictionary order, of all the batches that it announced in time. Comments are compared in turn, by Unicode code point and before any escaping. A comment or a batch that's just the start of another comes first.
- An office or observer holds at most three batches from a sender. It accepts another only if that comes before one of the first two, and then drops the last. A dropped batch that's still waiting to be relayed or passed on isn't sent.
- An office or observer ignores a batch that it already holds, and every chain that it doesn't accept from a sender that it has marked as faulty. The trace leaves those out, but shows a refused chain each time that it arrives.
- A colluder's batch is listed like anyone else's if it's the only one that arrives in time. Forging a chain marks nobody, since it's no evidence of who made it.
- A sender whom nobody heard in time is silent, and not faulty.
- A round has three stages: the offices' relays and the moves that aren't late, then what the observers pass on, and then the late moves. A packet's last try always arrives, before the next stage.
- An observer passes things on to every office, colluders too, and to no other observer. It sends each one packet in a round, or none if it has nothing new. What it accepted late in the round before goes first in that packet.
- A scenario needs an honest office, even if it has observers, and needs a colluder if it has moves. Unknown fields, and moves with an unknown name or a round that isn't played, are refused. So is an observer as a move's sender or endorser.
- Rounds, tries, offices and observers have no upper limit. Observers don't count towards the rounds' default or minimum.
- The names of offices and observers are compared exactly, by `--list` too, and printed as written. They must all be different, not blank and free of control characters. The error for a name that can't be printed gives its place, such as `observers[1]`, and its first unprintable character, such as `U+200F`, even if the name is blank too.
- A tactic's second batch is the office's comments plus "(second version)". A tactic that picks on one honest office chooses it by the colluder's position, and not by the seed.
- `whisper` and `late_whisper` move in the round whose number is the number of colluders, and need an observer. No other tactic sends an observer anything.
- `--list` only chooses what's printed. The run is the same with it and without.
- Comments are printed in quotes, with line breaks and control characters escaped.
