# Notes

## Open questions
- **Should a name that can pass for another be refused?** Whoever writes the scenario is trusted with the names, which are compared exactly and printed as they are. So a two-faced colluder named `north` plus a zero-width space gets a line that reads `north: FAULTY, announced two batches`, beside the honest north's own. A name with `: ` in it, or with leading spaces and a quote, can mislead too. If offices choose their own names, allow only a small alphabet, or print each office's number.
- **Should `rounds`, `--tries` or the number of offices have a limit?** The spec gives none, so there is none, and every round and try is played even if nothing happens in it. On the example, 100 million rounds take 5 seconds, 100 million tries with `--loss 100` take 13, and the largest values never finish. README.md gives the cost of many offices. The alternative is to refuse more than some limit.
- **What if a message between honest offices misses its round?** The spec says "retries within bounded rounds", and Dolev-Strong promises nothing if a round's messages don't arrive in it. So the simulated network may lose every try of a packet but the round's last. A longer outage isn't simulated.
- **How many rounds?** The spec says "a fixed number". Agreement needs more rounds than there are colluders, so a scenario with fewer is refused.
- **What does the list say of a sender who announced nothing in time?** The spec only covers one who announced two batches. A silent sender is listed as silent and not as faulty, since nobody holds evidence against it.

## Rules that must always hold
1. Honest offices finish with identical lists, whatever the colluders send and whenever they send it.
2. Every honest office's batch is in every honest office's list, exactly as it was announced.
3. An honest office is never marked as having sent two batches.
4. A batch first heard in a given round counts only with at least that many distinct endorsers, starting with its sender.
5. A sender caught announcing two batches is recorded as faulty, and neither batch is listed.
6. Nobody can endorse in an honest office's name, or move its endorsement to another batch or sender.

## Other rules
- A list is in the order of the scenario's offices, and a batch keeps its comments in order. Two batches are the same only if they have the same comments in the same order.
- An office with no comments announces an empty batch, which isn't the same as being silent.
- A chain that repeats a name or has any forged one is refused whole, even if the rest would be enough.
- An endorsement covers the sender and the batch, and not its place in a chain, so colluders may reorder or shorten a chain.
- Colluders can use an honest endorsement in the round in which it's made. So a `frame` whose comments are the same as its victim's, as when neither has any, forges nothing and isn't refused.
- An office ignores a batch that it already holds, and any more from a sender that it has marked as faulty. The trace leaves those out, but shows a refused chain each time that it arrives.
- A colluder's batch is listed like anyone else's if it's the only one that arrives in time. Forging a chain marks nobody, since it's no evidence of who made it.
- A scenario needs an honest office, and needs a colluder if it has moves. Unknown fields, and moves that name an unknown office or a round that isn't played, are refused.
- Office names are compared exactly, and must be different, not blank and free of control characters.
- A tactic's second batch is the office's comments plus "(second version)". A tactic that picks on one honest office chooses it by the colluder's position, and not by the seed.
- Comments are printed in quotes, with line breaks and control characters escaped.
