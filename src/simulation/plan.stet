// What a run is given: who is honest, how many rounds there are, and what the colluders send.
part of simulation

// An office's id, or an observer's. The observers' ids follow the offices'.
pub type PartyId = Size

pub type Role = honest(Batch) | colluder

// The colluders send this chain to these parties in this round. They can write anything in it.
// Their own names in it are genuine, since they share their keys. An honest office's name is
// genuine only if that office has endorsed the announcement by then. A late move arrives at the
// very end of its round, after the observers have passed things on.
pub data Move { round: Int, to: List<PartyId>, chain: Chain, is_late: Bool = false }

// An office's id is its position in `roles`.
pub data Plan { roles: List<Role>, observer_count: Size = 0, rounds: Size, moves: List<Move> }

pub fn Plan.office_count(self) -> Size { @roles.size }

pub fn colluder_count(roles: [Role]) -> Size {
  claim result == roles.count(role => role is not :honest(_))

  roles.count(role => role is :colluder)
}
