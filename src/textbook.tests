// A slow, plain model for tests to compare with. It shares no code with the simulation.
import ./chains { Batch }
import ./ledgers { Entry }
import ./simulation { ClosingList, Plan }

// The textbook protocol, with no network, and no limit on the batches that an office relays.
pub fn model(plan: Plan) -> List<ClosingList?> {
  ids = List<Size>.filled_by(plan.roles.size, id => id)
  honest_ids = ids.filter(id => plan.roles[id] is :honest(_))
  observer_ids = List<Size>.filled_by(plan.observer_count, at => ids.size + at)
  var known = List<(Size, Size, Batch)>()
  var endorsed = List<(Size, Size, Batch)>()
  var fresh = List<(Size, Batch, List<Size>)>()
  for id, role in plan.roles {
    if role is :honest(own) {
      known.push((id, id, own))
      fresh.push((id, own, [id]))
    }
  }

  for round in 1..=plan.rounds {
    var sent = List<(List<Size>, Size, Batch, List<Size>)>()
    for (sender, content, names) in replace(edit fresh, []) {
      endorsed.push((names[names.size - 1], sender, content))
      sent.push((honest_ids + observer_ids, sender, content, names))
    }

    for move in plan.moves.filter(move => move.round == round) {
      said = move.chain.announcement
      sent.push((move.to, said.sender, said.batch, move.chain.endorsers.value))
    }

    // What an observer passes on joins the end of the queue.
    while not sent.is_empty() {
      (recipients, sender, content, names) = sent.remove(0)
      is_genuine = names.all(id => not honest_ids.has(id) or endorsed.has((id, sender, content)))
      is_distinct = Set.of(names).size == names.size
      if not (names.size >= round and names[0] == sender and is_distinct and is_genuine) {
        continue
      }

      for to in recipients {
        if known.has((to, sender, content)) { continue }
        if honest_ids.has(to) {
          known.push((to, sender, content))
          fresh.push((sender, content, names + [to]))
        } else if observer_ids.has(to) {
          known.push((to, sender, content))
          sent.push((honest_ids, sender, content, names))
        }
      }
    }
  }

  (ids + observer_ids).map(id => if honest_ids.has(id) or observer_ids.has(id) {
    ids.map(sender => match known.filter(fact => fact.0 == id and fact.1 == sender)[..] {
      [] => Entry.silent
      [only] => Entry.batch(only.2)
      else => Entry.faulty
    })
  } else {
    none
  })
}
