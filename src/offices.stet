// The rules that one honest office follows: Dolev-Strong broadcast, with every office as a sender
// at once. An office doesn't know who is honest, and sees only the chains that reach it.
import ./chains { Announcement, Batch, Chain, Flaw, OfficeId, Registry }

// The batches that an office has accepted from one sender. Two different ones settle that the
// sender is faulty, so a third is never needed. That also bounds what a sender can make it relay.
pub type Heard = one(Batch) | two(Batch, Batch)

// What a closing list says about one sender.
pub type Entry = batch(Batch) | silent | faulty

pub type Response = accepted | ignored | refused(Flaw)

pub type Office {
  pub readonly id: OfficeId,
  pub readonly round: Size,  // This is 0 until the first round starts.
  pub readonly heard: Map<OfficeId, Heard>,
  pub readonly to_relay: List<Chain>,  // These were accepted in this round.
}

// An office announces its own batch by relaying a chain that nobody has endorsed yet.
pub fn Office.new(id: OfficeId, batch: Batch) -> Office {
  Office {
    id,
    round: 0,
    heard: Map.of_pairs([(id, Heard.one(batch))]),
    to_relay: [Chain { announcement: Announcement { sender: id, batch }, endorsers: [] }],
  }
}

// Endorses what was accepted in the round before, and returns the chains to send to every other
// office.
pub fn Office.start_round(edit self, edit registry: Registry) -> List<Chain> {
  @round += 1
  var relayed = replace(edit @to_relay, [])
  for edit chain in relayed {
    registry.endorse(@id, chain.announcement)
    chain.endorsers.push(@id)
  }

  relayed
}

// Whether accepting this announcement would change what the office knows of its sender.
pub fn Office.is_news(self, announcement: Announcement) -> Bool {
  match @heard.get(announcement.sender) {
    none => true
    some(:one(batch)) => batch != announcement.batch
    some(:two(_, _)) => false
  }
}

pub fn Office.receive(edit self, chain: Chain, registry: Registry) -> Response {
  // Most chains are old news, and those aren't worth checking.
  if not @is_news(chain.announcement) { return :ignored }
  if chain.flaw(@round, registry) is some(flaw) { return :refused(flaw) }

  Announcement { sender, batch } = chain.announcement
  @heard[sender] = if @heard.get(sender) is some(:one(first)) {
    :two(first, batch)
  } else {
    :one(batch)
  }

  @to_relay.push(chain)
  :accepted
}

// A faulty sender's entry leaves out the two batches, because a sender who announced three can
// leave different offices holding different pairs.
pub fn Office.entry(self, sender: OfficeId) -> Entry {
  match @heard.get(sender) {
    none => :silent
    some(:one(batch)) => :batch(batch)
    some(:two(_, _)) => :faulty
  }
}
