# Endorsed submission lists

A city collects public comments through several offices, and needs one closing list even if most of them are dishonest. Using Dolev-Strong broadcast, each office announces its batch, and the others endorse it and pass it on for a fixed number of rounds. This program simulates the honest offices, the colluders and a lossy network, and prints every honest office's list.

Build it with `stet build`, and then:

    tmp/main examples/city.json
    tmp/main examples/city.json --trace --loss 60 --tries 3 --seed 7

Three of that example's five offices collude. Both honest offices finish with this list:

      library: 2 comments
        "More benches in the park"
        "Later buses"
      harbor: 1 comment
        "Mend the pier"
      market: FAULTY, announced two batches
      station: 1 comment
        "A new tram line"
      depot: silent, no batch in time

`--trace` also prints each chain that an honest office accepts or refuses. `--loss` is the percent of packets and acknowledgments that are lost (20 by default), `--tries` is how often a packet can be sent in a round (4), and `--seed` chooses the losses and the order of arrival (1). The exit code is 2 for a bad option or scenario, and 3 if the output couldn't be written.

## Scenarios
A scenario is a JSON file, or `-` for standard input. Each of its `offices` has a `name` and its `comments`. `rounds` has to be more than the number of colluders, and is the number of offices if it's left out. An office with a `tactic` is a colluder:

| Tactic | What it does | Its entry |
|-|-|-|
| `silent` | Sends nothing | silent |
| `selfish` | Announces its batch, and relays nobody else's | its batch |
| `two_faced` | Gives half of the honest offices another batch | faulty, given two honest offices to tell |
| `last_moment` | Gathers every colluder's endorsement, and tells one office in the last round in which that counts | its batch |
| `double_cross` | Announces its batch, and reveals a second at the last moment | faulty |
| `too_late` | Reveals its batch a round after that, and pads the chain with repeated and forged names | silent |
| `frame` | Announces its batch in an honest office's name | silent |

For any other attack, list the colluders' `moves`. A move can name any endorsers, but an honest office's name is a forgery unless that office has endorsed the same batch from the same sender.

    echo '{
      "offices": [{"name": "a"}, {"name": "b"}, {"name": "c", "tactic": "silent"}],
      "moves": [
        {"round": 1, "to": ["a"], "sender": "c", "comments": ["yes"], "endorsers": ["c"]},
        {"round": 2, "to": ["b"], "sender": "c", "comments": ["no"], "endorsers": ["c"]}
      ]
    }' | tmp/main - --trace

Every office relays every batch to every other, so the time grows with the cube of the number of offices, times the size of a batch. 500 offices with one comment each, or 100 with 1,000 each, take about five seconds.

## What's proved
These hold of the lists that the simulation computes, for any number of offices, any moves by the colluders, and any seed, loss and number of tries:
- Honest offices finish with identical lists, if there are more rounds than colluders. A scenario with fewer is always refused.
- Every honest office's list has every honest office's batch, unchanged. So an honest office is never marked as having sent two.
- An office accepts a batch that's news to it exactly when the chain has at least as many endorsers as the round's number, all distinct and genuine, starting with the sender.
- An office lists a sender as faulty exactly when it has accepted two different batches from that sender.
- An honest office's endorsement is only ever on a batch that it accepted, or announced, from that sender.
- The simulated network delivers every packet within its round.

The proofs are about runs that finish, and about this simulator: a registry stands in for signatures, and the network never loses a packet's last try.

## What's only tested
- That the colluders' moves are sent as written, and what each tactic does. Generated runs are compared with a model of the textbook protocol.
- Reading the scenario's offices and comments, and printing the lists, the trace and the network's counts.
- That the network really loses, repeats and reorders packets, within the limit on tries.

## The code
In src/, chains.stet has endorsements and the rule for a valid chain, and offices.stet has the rules that one office follows. simulation.stet plays the rounds over network.stet, and agreement.stet proves that the lists agree. The other files read scenarios, expand tactics and print.
