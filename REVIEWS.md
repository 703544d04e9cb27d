# Reviews

## 2027-01-09, at 63bf122
**No bug found.**

### For the owner to decide
Both are gaps that README.md or NOTES.md already names, and both weaken the evidence under a FAULTY entry. To see either, run this with `--list a`, putting in the batches that are given below:

    {"offices": [{"name": "a"}, {"name": "c", "comments": ["Save the pool"], "tactic": "selfish"}],
     "moves": [{"round": 1, "to": ["a"], "sender": "c", "comments": BATCH, "endorsers": ["c"]}]}

1. **A faulty office can hide whose comments were left out.** With two moves, whose batches are `[]` and `[""]`, the entry shows just those two. "Save the pool", which `c` announced in time to everyone, is nowhere in the output, even with `--trace`. The entry still says "announced two batches", with no sign of a third. Those two batches come before all others, so any colluder can do this. The ticket wanted the clerk to be able to tell whose comments were left out. Are two batches enough, or should the list say that there were more, or that there may have been? This bears on the open question in NOTES.md.
2. **The two batches can look the same.** With `["Save the pool\u200b"]`, which ends in a zero-width space, both read `"Save the pool"`. So do `"caf\u00e9"` and `"cafe\u0301"`, two ways to write café. The bytes differ, so the entry is right, but the clerk would publish an accusation that looks false. Should invisible characters be escaped there, or the first difference be pointed out?

Names can mislead too, but the owner has settled that they're printed as written. One case is new since then: an office named `"  not counted"`, placed after a faulty one, reads almost like a third batch of that sender's.

### What was tried
- 20,000 random scenarios against a separate model that keeps and relays every batch. They had up to 8 offices and 3 observers, every tactic, late, forged and padded chains, 0 to 100 percent loss and extreme seeds. Comments included prefixes, NULs, escapes, text like the list's own lines, and characters on each side of U+FFFF. 9,818 had a FAULTY entry, and 5,068 a sender of three or more batches. Every list matched, and `--list` and `--trace` agreed with the full output.
- The other 14,932 against the build from before the last ticket. The output, with its trace and counts, differed only by the batches under FAULTY entries.
- Bad files: empty, cut short, two documents, repeated or unknown fields, nulls, bad UTF-8, half a surrogate pair, deep nesting, and the program's own output. Each was refused with a message. A byte-order mark, a link, a pipe, odd names for `--list`, options out of range, a full or closed output, and the README's examples for `--list` and `moves` all behaved as described.
- Large inputs: 1,000 offices, 20,000 observers, 100 MB of comments, 100,000 batches from one sender, 10 million rounds, and 500 offices with half of them on one tactic, for six tactics. Nothing crashed, and time and memory were near the README's figures. The slowest was 1,000 honest offices, at 46 seconds with another run beside it.

## 2027-01-09, again, at 3968939
**No bug found.** The code is the same as in the review above, whose two questions for the owner are still open.

### For the owner to decide
1. **A large city that colludes can use up the memory.** README.md names this gap, and its figures hold. Take 1,500 offices with one short comment each, of which the first 750 play `last_moment`. Printing one list with `--list` took 58 seconds and 6.8 GB. At that growth, 2,000 offices would need about 16 GB, which wasn't tried. There's no limit on offices, and no warning. Does a city that large matter?
2. **A name with a direction mark is refused, for a reason that doesn't seem to fit.** Names pasted from Hebrew or Arabic text can carry such an invisible mark. `{"offices": [{"name": "\u05d7\u05d9\u05e4\u05d4\u200f"}]}` is Haifa with a right-to-left mark. It exits with 2, saying that the name "must be one line of text that isn't blank", which is just what it looks like. Refusing it is fair, since NOTES.md rules out control characters. Should the message say which character is at fault?

### What was tried
- The trace and the network's counts, which the review above only compared with an older build. 10,000 random scenarios had their traces replayed, stage by stage, against a separate model of NOTES.md's rules. They had up to 7 offices and 3 observers, and late, forged and repeated moves. All 207,567 lines were right, down to the reason for each refusal, and no accepted or refused chain was missing. The count of packets was exact. The retries and duplicates were within their bounds, and exact at 0 and 100 percent loss.
- README.md's table of tactics, for every seating of up to four offices: 33,660 runs. They were with and without observers, with the fewest rounds and with spare ones, and with empty batches and batches of "(second version)". Every list matched.
- Every Unicode character as a comment, both raw and as a JSON escape. Each printed differently, either as itself or as its own escape, and every control character and direction mark was escaped. Each kind of space was tried as a name, and inside one.
- Odd values: `2.0`, `2e0` and numbers beyond 64 bits for `rounds`, a field repeated by way of an escape, misspelled tactics, and moves with no recipient or no endorser. Each was refused or played as described. `"tactic": null` makes an honest office.
- Odd surroundings: a folder, UTF-16, a file name that isn't UTF-8, terminal escapes in arguments, slow and non-blocking pipes, a closed input, a limit on the output's size, and signals in mid-run. No incomplete output came with exit code 0.
- Other shapes of large input: 100 offices with the same 1,000 comments, or with half of them on one of five tactics, 10,000 batches that differ only at the end, 2,999 colluders against one office, a trace of 500 offices, and a move in each of 100,000 rounds. None took over 8 seconds. `--loss 99 --tries 1000` took 100 offices with 1,000 comments each to 21 seconds.
