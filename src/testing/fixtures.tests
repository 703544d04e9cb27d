// Short ways to write the values that tests share.
import ../chains { Announcement, Batch, Chain, OfficeId, Registry }

// A batch with just one comment.
pub fn batch(comment: Str) -> Batch { Frozen.of([comment]) }

pub fn batch_of(comments: [Str]) -> Batch { Frozen.of(comments.map(comment => Text(comment))) }

pub fn announcement(sender: OfficeId, comment: Str) -> Announcement {
  Announcement { sender, batch: batch(comment) }
}

// A chain whose batch has just one comment.
pub fn chain(sender: OfficeId, comment: Str, endorsers: [OfficeId]) -> Chain {
  chain_of(sender, [comment], endorsers)
}

pub fn chain_of(sender: OfficeId, comments: [Str], endorsers: [OfficeId]) -> Chain {
  Chain {
    announcement: Announcement { sender, batch: batch_of(comments) },
    endorsers: Frozen.of(endorsers),
  }
}

// Offices 1, 2 and 3 have endorsed each of four batches as office 1's.
pub fn registry_of_four() -> Registry {
  var registry = Registry.new()
  for comment in ["a", "b", "c", "d"] {
    for office in 1..=3 { registry.endorse(office, announcement(1, comment)) }
  }

  registry
}
