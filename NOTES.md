# Notes

## Open questions
- **What if a message between honest offices misses its round?** The spec says "retries within bounded rounds", and Dolev-Strong promises nothing if a round's messages don't arrive in it. So the simulated network may lose every try of a packet but the round's last. A longer outage isn't simulated.
- **How many rounds?** The spec says "a fixed number". Agreement needs more rounds than there are colluders, so a scenario with fewer is refused.
- **What does the list say of a sender who announced nothing in time?** The spec only covers one who announced two batches. A silent sender is listed as silent and not as faulty, since nobody holds evidence against it.

## Rules that must always hold
1. Honest offices finish with identical lists, whatever the colluders send and whenever they send it.
2. Every honest office's batch is in every honest office's list, exactly as it was announced.
3. An honest office is never marked as having sent two batches.
4. A batch first heard in a given round counts only with at least that many distinct endorsers, starting with its sender.
5. A sender caught announcing two batches is recorded as faulty, and neither batch is listed.
6. Nobody can endorse in an honest office's name, or move its endorsement to another batch or sender.
