// Ready-made attacks. Each is only a list of moves, which a scenario could also spell out.
import json { Json }
import ./chains { Announcement, Batch, Chain, OfficeId }
import ./simulation { Move, PartyId, Role }

pub type Tactic =
  | silent  // Sends nothing.
  | selfish  // Announces its batch properly, but relays nobody else's.
  | two_faced  // Announces one batch to half of the honest offices, and another to the rest.
  | last_moment  // Reveals its batch to one office, in the last round in which it can count.
  | double_cross  // Announces its batch properly, and reveals a second at the last moment.
  | too_late  // Reveals its batch a round after that, and tries to pad the chain.
  | frame  // Announces its batch in an honest office's name.
  | whisper  // Reveals its batch to the first observer, in the last round in which it can count.
  | late_whisper  // Makes the same move late.

pub Tactic is Json

pub fn Tactic.needs_observer(self) -> Bool { self is :whisper | :late_whisper }

// Returns the moves by which the colluder `id` plays this tactic.
pub fn Tactic.moves(self, id: OfficeId, batch: Batch, roles: [Role]) -> List<Move> {
  ids = List<OfficeId>.filled_by(roles.size, office => office)
  honest = ids.filter(office => roles[office] is :honest(_))
  colluders = [id] + ids.filter(office => office != id and roles[office] is :colluder)
  target = honest[id % honest.size]
  first_observer: PartyId = roles.size

  // With every colluder's endorsement, a chain is good up to this round.
  last_chance = colluders.size

  first = Announcement { sender: id, batch }
  second = Announcement { sender: id, batch: Frozen.of(batch.value + ["(second version)"]) }
  match self {
    :silent => []
    :selfish => [send(1, honest, first, [id])]
    :two_faced => {
      half = honest.size.ceil_div(2)
      [send(1, honest[..half], first, [id]), send(1, honest[half..], second, [id])]
    }
    :last_moment => [send(last_chance, [target], first, colluders)]
    :double_cross => [send(1, honest, first, [id]), send(last_chance, [target], second, colluders)]
    :too_late => [
      send(last_chance + 1, [target], first, colluders),
      send(last_chance + 1, [target], first, colluders + [id]),
      send(last_chance + 1, [target], first, colluders + [target]),
    ]
    :frame => [send(1, honest, Announcement { sender: target, batch }, [target] + colluders)]
    :whisper => [send(last_chance, [first_observer], first, colluders)]
    :late_whisper => [
      Move { ..send(last_chance, [first_observer], first, colluders), is_late: true },
    ]
  }
}

fn send(round: Int, to: [PartyId], announcement: Announcement, endorsers: [OfficeId]) -> Move {
  Move { round, to, chain: Chain { announcement, endorsers: Frozen.of(endorsers) } }
}
