# Endorsed submission lists

A city collects public comments through several offices, and needs one closing list even if most of them are dishonest. Using Dolev-Strong broadcast, each office announces its batch, and the others endorse it and pass it on for a fixed number of rounds. This program simulates the honest offices, the colluders and a lossy network, and prints every honest office's list. An observer, such as the city's clerk, can follow the rounds and reach the same list without trusting any office.

Build it with `stet build`, and then:

    tmp/main examples/city.json
    tmp/main examples/city.json --trace --loss 60 --tries 3 --seed 7
    tmp/main examples/city.json --list clerk

Three of that example's five offices collude. Both honest offices and the clerk finish with the same entries, and the last command prints just the clerk's:

    Closing list of clerk (observer)
      library: 2 comments
        "More benches in the park"
        "Later buses"
      harbor: 1 comment
        "Mend the pier"
      market: FAULTY, announced two batches
        not counted: 1 comment
          "Free parking"
        not counted: 2 comments
          "Free parking"
          "(second version)"
      station: 1 comment
        "A new tram line"
      depot: silent, no batch in time

A faulty sender's two batches are shown under its entry, in dictionary order by Unicode code point. If it announced three or more in time, every list says `FAULTY, announced more than two batches`, and shows the first two in that order. To agree on that, an office or observer accepts a third batch from a faulty sender and sends it on, and does the same with any further one that comes before either of its first two.

Two batches can look the same, as when one ends in a zero-width space. So if they have the same number of comments, a line after them says where they first differ:

        first difference: character 14 of comment 1 (end against U+200B)

Both places count from 1, and a character is a Unicode code point, before any escaping. The first batch's character comes first, and `end` means that the comment has ended.

`--trace` also prints each chain that an honest office or an observer accepts or refuses. `--list NAME` prints only that observer's or honest office's list, after its own lines of any trace, and refuses a colluder's name or an unknown one. `--loss` is the percent of packets and acknowledgments that are lost (20 by default), `--tries` is how often a packet can be sent in a round (4), and `--seed` chooses the losses and the order of arrival (1). The exit code is 2 for a bad option or scenario, 3 if the output couldn't be written, and 141 if its reader stopped early, as `head` does.

## Scenarios
A scenario is a JSON file, or `-` for standard input. Each of its `offices` has a `name` and its `comments`. `rounds` has to be more than the number of colluders, and is the number of offices if it's left out. A name can't be blank or have an unprintable character, such as a tab or a direction mark, and the error says where the name is and gives that character's code point. An office with a `tactic` is a colluder:

| Tactic | What it does | Its entry |
|-|-|-|
| `silent` | Sends nothing | silent |
| `selfish` | Announces its batch, and relays nobody else's | its batch |
| `two_faced` | Gives half of the honest offices another batch | faulty, given two honest offices to tell |
| `last_moment` | Gathers every colluder's endorsement, and tells one office in the last round in which that counts | its batch |
| `double_cross` | Announces its batch, and reveals a second at the last moment | faulty |
| `too_late` | Reveals its batch a round after that, and pads the chain with repeated and forged names | silent |
| `frame` | Announces its batch in an honest office's name | silent |
| `whisper` | Gathers every colluder's endorsement, and tells only the first observer, in the last round in which that counts | its batch |
| `late_whisper` | Makes the same move late | silent |

For any other attack, list the colluders' `moves`. A move can name any endorsers, but an honest office's name is a forgery unless that office has endorsed the same batch from the same sender.

    echo '{
      "offices": [{"name": "a"}, {"name": "b"}, {"name": "c", "tactic": "silent"}],
      "moves": [
        {"round": 1, "to": ["a"], "sender": "c", "comments": ["yes"], "endorsers": ["c"]},
        {"round": 2, "to": ["b"], "sender": "c", "comments": ["no"], "endorsers": ["c"]}
      ]
    }' | tmp/main - --trace

### Observers
A scenario may have `"observers": ["clerk", "press"]`, and needs one for `whisper` or `late_whisper`. An observer is honest and doesn't know who colludes. It has no batch and no entry, and can't endorse, so a move can name it only in `to`. Honest offices send it all that they send each other, and it judges chains by their rules. Before the round ends, it passes what it accepted to every office, unchanged. So a batch that reaches only an observer in time counts for everyone. The observers' lists are printed after the offices'.

A move with `"late": true` arrives at the very end of its round, after the observers have passed things on. An office judges it as usual. An observer can only pass it on in the next round, so it needs one more endorser than the round's number.

### Time and memory
Rounds, tries, offices and observers have no upper limit, and every round and try is played even if nothing happens in it. Every office relays every batch to every other, so the time grows with the cube of the number of offices, times the size of a batch. 500 offices with one comment each, or 100 with 1,000 each, take a few seconds, and twice as many offices take 20 to 40 seconds. An observer costs about twice as much as an office: 500 of each take 10 seconds. A faulty sender costs as much as two honest ones, or three if it has more batches, and can cost that again in each round in which it reveals batches that come earlier. 100 colluders who do so for 100 rounds, against 100 honest offices, take about 10 seconds and 430 MB. A packet that arrives again is read again, so a high `--loss` with many `--tries` is slower still. Memory grows with the cube too if many colluders reveal their batches at the last moment: about 300 MB for 500 offices, and 2.4 GB for 1,000.

## What's proved
**From the file to the output.** Whenever the command runs a scenario and exits with 0, it has printed a list for each honest office and each observer in the file that it read, and for nobody else. With `--list`, it has printed just the named one's. For any number of offices and observers, any moves by the colluders, and any seed, loss and number of tries:
- The lists have the same entries, one for each office, down to the two batches under a faulty sender.
- Every list has every honest office's batch under that office's name, with the file's comments in the file's order. So an honest office is never marked as having sent two.
- A colluder's entry depends on how many different batches it announces in time. With none it's silent, with one that batch is listed, and with two or more it's faulty. Its line says "more than two" exactly when there are three or more. The same comments in another order are another batch.
- The two batches under a faulty sender are different, and it announced each in time. Of all that it announced in time, they're the two that sort first, and are printed in that order. That the sorting is dictionary order, by code point, is only tested.
- Those two have different numbers of comments, or else are followed by a line with the first comment and the first character in which they differ. That its two characters are rightly written in hexadecimal is only tested.
- Each comment is printed in quotes on a line of its own, with no ASCII control character.

A batch is announced *in time* if a move, from the file or from a tactic, sends it to an honest office or an observer with at least as many endorsers as the round's number. They have to start with the sender, and all be colluders, with none repeated. A late move needs one more endorser to be in time for an observer.

**Reading a scenario.**
- The offices, their comments, the observers, the rounds and the scripted moves are the file's. The only other moves are the tactics'.
- A file with the right fields and printable names is refused exactly when two offices or observers share a name, no office is honest, there are no more rounds than colluders, there are moves but no colluder, there's a `whisper` or `late_whisper` but no observer, or a move has an unknown name, an observer as its sender or an endorser, or a round that isn't played.

**In every run.** A chain is a batch with its sender and its endorsers.
- Every batch that an office or observer lists for another sender, and each of a faulty sender's two, came by a chain that it accepted. One that accepts two different batches from a sender lists it as faulty.
- Every accepted chain has at least as many distinct endorsers as the number of its round, starting with the sender, and all of them are offices. Each honest endorser had announced that batch itself, or accepted it from that sender in an earlier round.
- An office accepts any such chain if the endorsements are genuine, unless it already holds that batch, or three of the sender's, of which two sort before it. So does an observer, except that a late chain needs one more endorser.
- The simulated network delivers every packet within its round.

**Where the proofs stop.** They're about runs that finish: they don't rule out a crash, or say how long a run takes. They're about this simulator, in which a registry stands in for signatures and the network never loses a packet's last try. They assume the claims of Stet's own library, such as its JSON reader's. No rule rests on a check at run time.

The proofs take a tactic's moves as given. Which moves it makes, and that they carry its office's comments, is only tested. So the table of tactics above is tested, and not proved.

The proofs compare text exactly, and not by how it looks. A colluder with a name that looks like an honest office's can make that office seem faulty. Two comments can look the same too, since invisible characters such as a zero-width space aren't escaped.

## What's only tested
- Each tactic's moves, and what the honest offices and observers see of them, round by round.
- That the command opens the file that it's given, and exits with 0 if it's a good one. The same goes for its options and their defaults, its other exit codes and its messages, and for `--list` not refusing a good name.
- Which names count as printable, and that unknown fields are refused.
- The heading, the trace and the network's counts. With `--trace`, the proof only says that the lists and the counts come last, or the one list with `--list`.
- The order of a round's stages, and that an observer sends each office one packet in a round.
- That a scenario with no observer or late move has the trace and the counts that it had before there were any, if no sender announces three batches in time.
- That an office relays at most three of a sender's batches in a round.
- That different comments print as different text, and that unsafe characters beyond ASCII never reach the output.
- That the network really loses, repeats and reorders packets, at the given rate and within the limit on tries.
- That a long chain takes little more memory each time that it arrives.

Generated files of up to nine offices and two observers also go through the whole command, and are compared with a model of the textbook protocol.

## The code
In src/, chains.stet has endorsements and the rule for a valid chain, and ledgers.stet has the rule for accepting one. offices.stet and observers.stet have the rest of the rules that one office or observer follows. simulation.stet plays the rounds over network.stet. The other files read scenarios, expand tactics and print.

Three files are only for proofs. evidence.stet says when a batch counts, wording.stet says how a list is printed, and agreement.stet has the argument that the lists are right. To read the claims, start with `main` and `simulation.run`.
