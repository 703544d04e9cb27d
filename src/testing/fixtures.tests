// Short ways to write the values that tests share.
import ../chains { Announcement, Batch, Chain, OfficeId }

// A batch with just one comment.
pub fn batch(comment: Str) -> Batch { Frozen.of([comment]) }

pub fn batch_of(comments: [Str]) -> Batch { Frozen.of(comments.map(comment => Text(comment))) }

pub fn announcement(sender: OfficeId, comment: Str) -> Announcement {
  Announcement { sender, batch: batch(comment) }
}

pub fn chain(sender: OfficeId, comment: Str, endorsers: [OfficeId]) -> Chain {
  Chain { announcement: announcement(sender, comment), endorsers: Frozen.of(endorsers) }
}
