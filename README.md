# Endorsed submission lists

A city collects public comments through several offices, and needs one closing list even if most of the offices are dishonest. This program simulates how they can agree on one, using Dolev-Strong broadcast. Each office announces its *batch* of comments, and the others endorse it and pass it on for a fixed number of rounds. What they send is a *chain*, which is a batch with its sender and its endorsers.

You describe a city in a *scenario*, and say which offices collude and how. The program plays the rounds over a network that loses packets, and prints every honest office's list. An *observer*, such as the city's clerk, can follow the rounds and reach the same list without trusting any office.

## Running it
Build the program, and ask for the clerk's list in the example city, where three of the five offices collude:

    stet build
    tmp/main examples/city.json --list clerk

It prints this:

    Closing list of clerk (observer)
      library: 2 comments
        "More benches in the park"
        "Later buses"
      harbor: 1 comment
        "Mend the pier"
      market: FAULTY, announced two batches
        not counted: 1 comment
          "Free parking"
        not counted: 2 comments
          "Free parking"
          "(second version)"
      station: 1 comment
        "A new tram line"
      depot: silent, no batch in time

The market was caught announcing two batches, so neither counts. The station held its batch back until the last moment, but was still in time. The depot only tried to forge a batch in another office's name, so it has none of its own.

Without `--list`, the program prints a heading, the lists of both honest offices and the clerk, and the network's counts. All three lists have the same entries.

| Option | What it does | Default |
|-|-|-|
| `--list NAME` | Prints only that honest office's or observer's list, after its own lines of any trace. A colluder's name or an unknown one is refused. | every list |
| `--trace` | Also prints each chain that an honest office or an observer accepts or refuses. | off |
| `--loss PERCENT` | Sets the percent of packets and acknowledgments that are lost. | 20 |
| `--tries N` | Sets how many times a packet can be sent in a round. | 4 |
| `--seed N` | Chooses the losses and the order of arrival. | 1 |

The exit code is 2 for a bad option or scenario, 3 if the output couldn't be written, and 141 if its reader stopped early, as `head` does.

## Writing a scenario
A scenario is a JSON file, such as [examples/city.json](examples/city.json). Give `-` in place of a file to read it from standard input. It has these fields, and any other is refused.

| Field | What it holds |
|-|-|
| `offices` | Each office has a `name`, and may have `comments` and a `tactic`. One with a tactic is a colluder, and at least one office has to be honest. |
| `observers` | These are the observers' names, if there are any. |
| `rounds` | This has to be more than the number of colluders. If it's left out, it's the number of offices, not counting observers. |
| `moves` | These are any chains that the colluders send besides those of their tactics. |

Each office and observer needs a name of its own. A name can't be blank or have an unprintable character, such as a tab or a direction mark. The error says where the name is, as in `observers[1]`, and gives the first such character, as in `U+200F`.

### Tactics
| Tactic | What it does | Its entry |
|-|-|-|
| `silent` | Sends nothing | silent |
| `selfish` | Announces its batch, and relays nobody else's | its batch |
| `two_faced` | Gives half of the honest offices another batch | faulty, given two honest offices to tell |
| `last_moment` | Gathers every colluder's endorsement, and tells one office in the last round in which that counts | its batch |
| `double_cross` | Announces its batch, and reveals a second at the last moment | faulty |
| `too_late` | Reveals its batch a round after that, and pads the chain with repeated and forged names | silent |
| `frame` | Announces its batch in an honest office's name | silent |
| `whisper` | Gathers every colluder's endorsement, and tells only the first observer, in the last round in which that counts | its batch |
| `late_whisper` | Makes the same move late | silent |

### Moves
For any other attack, list the colluders' `moves`. A move can name any offices as endorsers, but an honest office's name is a forgery unless that office has endorsed the same batch from the same sender. In this example, `c` sends a second batch with too few endorsers for its round, so `b` refuses it:

    echo '{
      "offices": [{"name": "a"}, {"name": "b"}, {"name": "c", "tactic": "silent"}],
      "moves": [
        {"round": 1, "to": ["a"], "sender": "c", "comments": ["yes"], "endorsers": ["c"]},
        {"round": 2, "to": ["b"], "sender": "c", "comments": ["no"], "endorsers": ["c"]}
      ]
    }' | tmp/main - --trace

### Observers
A scenario may have `"observers": ["clerk", "press"]`, and needs one for `whisper` or `late_whisper`. An observer is honest and doesn't know who colludes. It has no batch and no entry, and can't endorse, so a move can name it only in `to`. Honest offices send it all that they send each other, and it judges chains by their rules. Before the round ends, it passes what it accepted to every office, unchanged. So a batch that reaches only an observer in time counts for everyone. The observers' lists are printed after the offices'.

A move with `"late": true` arrives at the very end of its round, after the observers have passed things on. An office judges it as usual. An observer can only pass it on in the next round, so it needs one more endorser than the round's number.

## Reading a list
A list has an entry for each office. It shows the office's batch, or says that the office was silent or is faulty. Comments are printed in quotes, with line breaks and control characters escaped.

A faulty sender's two batches are shown under its entry, in dictionary order by Unicode code point. If it announced three or more in time, every list says `FAULTY, announced more than two batches`, and shows the first two in that order. To agree on that, an office or observer accepts a third batch from a faulty sender and sends it on. It does the same with any further one that comes before either of its first two.

Two batches can look the same, since invisible characters such as a zero-width space aren't escaped. So if they have the same number of comments, a line after them says where they first differ:

        first difference: character 14 of comment 1 (end against U+200B)

Both places count from 1, and a character is a Unicode code point, before any escaping. The first batch's character comes first, and `end` means that the comment has ended.

Names can look alike too. They're compared exactly and printed as written, so a colluder whose name looks like an honest office's can make that office seem faulty.

## Time and memory
A city's size has no limit, and nor do the rounds or the tries. A large enough city will use up the machine's memory, and the program gives no warning of that.

Every office relays every batch to every other, so the time grows with the cube of the number of offices, times the size of a batch. Memory grows with the cube too if many colluders reveal their batches at the last moment.

| City | What it takes |
|-|-|
| 500 offices with one comment each, or 100 with 1,000 each | a few seconds |
| Twice as many offices as either of those | 20 to 40 seconds |
| 500 offices and 500 observers | 10 seconds |
| 100 honest offices, and 100 colluders who reveal an earlier batch in each of 100 rounds | 10 seconds and 430 MB |
| 500 offices, many of which reveal their batches at the last moment | 300 MB |
| 1,000 such offices | 2.4 GB |

These things also add to the time:
- An observer costs about twice as much as an office.
- A faulty sender costs as much as two honest ones, or three if it has more batches. It can cost that again in each round in which it reveals batches that come earlier in dictionary order.
- Every round and try is played, even if nothing happens in it.
- A packet that arrives again is read again, so a high `--loss` with many `--tries` is slower.

## What's proved
**From the file to the output.** Whenever the command runs a scenario and exits with 0, it has printed a list for each honest office and each observer in the file that it read, and for nobody else. With `--list`, it has printed just the named one's. For any number of offices and observers, any moves by the colluders, and any seed, loss and number of tries:
- The lists have the same entries, one for each office, down to the two batches under a faulty sender.
- Every list has every honest office's batch under that office's name, with the file's comments in the file's order. So an honest office is never marked as having sent two.
- A colluder's entry depends on how many different batches it announces in time. With none it's silent, with one that batch is listed, and with two or more it's faulty. Its line says "more than two" exactly when there are three or more. The same comments in another order are another batch.
- The two batches under a faulty sender are different, and it announced each in time. Of all that it announced in time, they're the two that sort first, and are printed in that order.
- Those two have different numbers of comments, or else are followed by a line with the first comment and the first character in which they differ.
- Each comment is printed in quotes on a line of its own, with no ASCII control character.

A batch is announced *in time* if a move, from the file or from a tactic, sends it to an honest office or an observer with at least as many endorsers as the round's number. They have to start with the sender, and all be colluders, with none repeated. A late move needs one more endorser to be in time for an observer.

**Reading a scenario.**
- The offices, their comments, the observers, the rounds and the scripted moves are the file's. The only other moves are the tactics'.
- A file with the right fields and printable names is refused exactly when two offices or observers share a name, no office is honest, there are no more rounds than colluders, there are moves but no colluder, there's a `whisper` or `late_whisper` but no observer, or a move has an unknown name, an observer as its sender or an endorser, or a round that isn't played.

**In every run.**
- Every batch that an office or observer lists for another sender, and each of a faulty sender's two, came by a chain that it accepted. One that accepts two different batches from a sender lists it as faulty.
- Every accepted chain has at least as many distinct endorsers as the number of its round, starting with the sender, and all of them are offices. Each honest endorser had announced that batch itself, or accepted it from that sender in an earlier round.
- An office accepts any such chain if the endorsements are genuine, unless it already holds that batch, or three of the sender's, of which two sort before it. So does an observer, except that a late chain needs one more endorser.
- The simulated network delivers every packet within its round.

**Where the proofs stop.** They're about runs that finish, so they don't rule out a crash or say how long a run takes. They're about this simulator, in which a registry stands in for signatures and the network never loses a packet's last try. They compare text exactly, and not by how it looks. They assume the claims of Stet's own library, such as its JSON reader's. No rule rests on a check at run time.

## What's only tested
- Each tactic makes the moves that its table describes, with its own office's comments, and the honest offices and observers see them in the right rounds. The proofs take a tactic's moves as given.
- The command opens the file that it's given, and exits with 0 if it's a good one. Its options, their defaults, its other exit codes and its messages are as described, and `--list` doesn't refuse a good name.
- Unprintable names and unknown fields are refused.
- The order in which batches sort is dictionary order, by code point.
- The two characters in a "first difference" line are rightly written in hexadecimal.
- Different comments print as different text, and unsafe characters beyond ASCII never reach the output.
- The heading, the trace and the network's counts are right, and a seed always gives the same ones. With `--trace`, the proof only says that the lists and the counts come last, or the one list with `--list`.
- A round's stages come in the right order, and an observer sends each office one packet in a round.
- An office relays at most three of a sender's batches in a round.
- The network really loses, repeats and reorders packets, at the given rate and within the limit on tries.
- A long chain takes little more memory each time that it arrives.

Generated files of up to nine offices and two observers also go through the whole command, and are compared with a model of the textbook protocol.

## The code
The code is in src/. To see what's claimed, start with `main` in main.stet and `run` in simulation.stet. `stet prove` checks the proofs, and `stet test --scripts` runs the tests.

| File | What it does |
|-|-|
| main.stet | Reads the options and the scenario, runs it and prints the result. selection.stet finds the list that `--list` names. |
| scenario.stet | Turns a file into a plan. In scenario/, form.stet has the file's fields, names.stet numbers the names, and problems.stet words the errors. |
| tactics.stet | Turns each tactic into moves. |
| chains.stet | Defines endorsements, and the rule for a valid chain. |
| ledgers.stet | Keeps the batches that a party holds, and has the rule for accepting another. |
| offices.stet, observers.stet | Have the rest of the rules that one office or observer follows. |
| simulation.stet | Plays a plan. In simulation/, plan.stet has what a run is given, city.stet its state, rounds.stet the stages of a round, packets.stet their delivery, and colluders.stet the colluders' signing. |
| network.stet | Loses, repeats and reorders packets. |
| report.stet | Words the lists and the trace. characters.stet names a character, for it and for the errors. |

Five files are only for the proofs, and aren't compiled into the program.

| File | What it says |
|-|-|
| scenario/meaning.stet | What a file means, and when it can be played. |
| simulation/promises.stet | What `run` promises of the lists. |
| simulation/evidence.stet | When a batch counts. |
| simulation/agreement.stet | Why the promises hold. |
| report/wording.stet | How a list has to be printed. |

A module's tests are beside it, in the .tests file of the same name. main.tests and the files in command/ run the whole command, with a file there for each subject. testing/ has the helpers that tests share, the generated cities and the textbook model. Outside src/, the scripts in test/ run the built program, to check large cities, memory and lost output.
