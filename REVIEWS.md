# Reviews

## 2027-01-09, at 63bf122
**No bug found.**

### For the owner to decide
Both are gaps that README.md or NOTES.md already names, and both weaken the evidence under a FAULTY entry. To see either, run this with `--list a`, putting in the batches that are given below:

    {"offices": [{"name": "a"}, {"name": "c", "comments": ["Save the pool"], "tactic": "selfish"}],
     "moves": [{"round": 1, "to": ["a"], "sender": "c", "comments": BATCH, "endorsers": ["c"]}]}

1. **A faulty office can hide whose comments were left out.** With two moves, whose batches are `[]` and `[""]`, the entry shows just those two. "Save the pool", which `c` announced in time to everyone, is nowhere in the output, even with `--trace`. The entry still says "announced two batches", with no sign of a third. Those two batches come before all others, so any colluder can do this. The ticket wanted the clerk to be able to tell whose comments were left out. Are two batches enough, or should the list say that there were more, or that there may have been? This bears on the open question in NOTES.md.
2. **The two batches can look the same.** With `["Save the pool\u200b"]`, which ends in a zero-width space, both read `"Save the pool"`. So do `"caf\u00e9"` and `"cafe\u0301"`, two ways to write café. The bytes differ, so the entry is right, but the clerk would publish an accusation that looks false. Should invisible characters be escaped there, or the first difference be pointed out?

Names can mislead too, but the owner has settled that they're printed as written. One case is new since then: an office named `"  not counted"`, placed after a faulty one, reads almost like a third batch of that sender's.

### What was tried
- 20,000 random scenarios against a separate model that keeps and relays every batch. They had up to 8 offices and 3 observers, every tactic, late, forged and padded chains, 0 to 100 percent loss and extreme seeds. Comments included prefixes, NULs, escapes, text like the list's own lines, and characters on each side of U+FFFF. 9,818 had a FAULTY entry, and 5,068 a sender of three or more batches. Every list matched, and `--list` and `--trace` agreed with the full output.
- The other 14,932 against the build from before the last ticket. The output, with its trace and counts, differed only by the batches under FAULTY entries.
- Bad files: empty, cut short, two documents, repeated or unknown fields, nulls, bad UTF-8, half a surrogate pair, deep nesting, and the program's own output. Each was refused with a message. A byte-order mark, a link, a pipe, odd names for `--list`, options out of range, a full or closed output, and the README's examples for `--list` and `moves` all behaved as described.
- Large inputs: 1,000 offices, 20,000 observers, 100 MB of comments, 100,000 batches from one sender, 10 million rounds, and 500 offices with half of them on one tactic, for six tactics. Nothing crashed, and time and memory were near the README's figures. The slowest was 1,000 honest offices, at 46 seconds with another run beside it.
