# Notes

## Open questions
None.

## Rules that must always hold
1. Honest offices and observers all finish with the same entries, down to the two batches under a faulty sender, whatever the colluders send, to whom, and how late.
2. Every honest office's batch is in every list, exactly as it was announced, so an honest office is never marked as faulty.
3. A batch that first arrives in a given round counts only with at least that many distinct offices' endorsements, starting with its sender's. An observer needs one more for a late chain.
4. A sender that announces two or more different batches in time is faulty, whoever was told and however late, and none of its batches is counted. A repeat, or a batch that only came by a refused chain, isn't another batch.
5. A FAULTY entry shows the first two of those batches in dictionary order, and says "more than two" exactly when there are more. The two have different counts, or a line that truly says where they first differ.
6. Nobody can endorse in an honest office's name, or move its endorsement to another batch or sender.
7. An observer has no batch and no entry, endorses nothing, and doesn't know who colludes.

## Other rules
**Lists**
- A list is in the order of the scenario's offices.
- An office with no comments announces an empty batch, which isn't the same as being silent.
- Dictionary order compares two batches' comments in turn, before any escaping. A comment or a batch that's just the start of another comes first.
- `--list` only chooses what's printed. The run is the same with it and without.

**Chains**
- A chain that repeats a name or has any forged one is refused whole, even if the rest would be enough. A forgery marks nobody, since it's no evidence of who made it.
- An endorsement covers the sender and the batch, and not its place in a chain, so colluders may reorder or shorten a chain.
- Colluders can use an honest endorsement in the round in which it's made. So a `frame` whose comments are the same as its victim's, as when neither has any, forges nothing and isn't refused.
- An office or observer holds at most three batches from a sender. When it accepts another, it drops the one that comes last. A dropped batch that's still waiting to be relayed or passed on isn't sent.
- An office or observer ignores a batch that it already holds, and every chain that it doesn't accept from a sender that it has marked as faulty. The trace leaves those out, but shows a refused chain each time that it arrives.

**Rounds**
- A round has three stages: the offices' relays and the moves that aren't late, then what the observers pass on, and then the late moves. A packet's last try always arrives, before the next stage.
- An observer passes things on to every office, colluders too, and to no other observer. It sends each one packet in a round, or none if it has nothing new. What it accepted late in the round before goes first in that packet.

**Scenarios**
- Names are compared exactly, by `--list` too, and printed as written. A name that's both blank and unprintable, such as a lone tab, is refused for its first unprintable character.
- A tactic's second batch is the office's comments plus "(second version)". A tactic that picks on one honest office chooses it by the colluder's position, and not by the seed.
- `whisper` and `late_whisper` move in the round whose number is the number of colluders. No other tactic sends an observer anything.
