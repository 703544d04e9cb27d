// A slow, plain model for tests to compare with. It shares no code with the simulation or the
// report.
import ../chains { Batch }
import ../ledgers { Entry }
import ../simulation { ClosingList, Plan }

data Message {
  to: List<Size>,
  sender: Size,
  content: Batch,
  names: List<Size>,
  is_late: Bool = false,
}

// The textbook protocol, with no network, and no limit on the batches that an office relays.
pub fn model(plan: Plan) -> List<ClosingList?> {
  ids = List<Size>.filled_by(plan.roles.size, id => id)
  honest_ids = ids.filter(id => plan.roles[id] is :honest(_))
  observer_ids = List<Size>.filled_by(plan.observer_count, at => ids.size + at)
  var known = List<(Size, Size, Batch)>()
  var endorsed = List<(Size, Size, Batch)>()
  var fresh = List<(Size, Batch, List<Size>)>()
  var held_over = List<Message>()
  for id, role in plan.roles {
    if role is :honest(own) {
      known.push((id, id, own))
      fresh.push((id, own, [id]))
    }
  }

  for round in 1..=plan.rounds {
    var sent = replace(edit held_over, [])
    for (sender, content, names) in replace(edit fresh, []) {
      endorsed.push((names[names.size - 1], sender, content))
      sent.push(Message { to: honest_ids + observer_ids, sender, content, names })
    }

    for move in plan.moves.filter(move => move.round == round) {
      said = move.chain.announcement
      names = move.chain.endorsers.value
      sent.push(Message {
        to: move.to,
        sender: said.sender,
        content: said.batch,
        names,
        is_late: move.is_late,
      })
    }

    while not sent.is_empty() {
      next = sent.find_where(message => not message.is_late) else 0
      Message { to: recipients, sender, content, names, is_late } = sent.remove(next)
      is_genuine = names.all(id => not honest_ids.has(id) or endorsed.has((id, sender, content)))
      is_distinct = Set.of(names).size == names.size
      if not (names.size >= round and names[0] == sender and is_distinct and is_genuine) {
        continue
      }

      for to in recipients {
        if known.has((to, sender, content)) { continue }
        if honest_ids.has(to) {
          known.push((to, sender, content))
          fresh.push((sender, content, names + [to]))
        } else if observer_ids.has(to) and (not is_late or names.size >= round + 1) {
          known.push((to, sender, content))
          passed = Message { to: honest_ids, sender, content, names }
          if is_late { held_over.push(passed) } else { sent.push(passed) }
        }
      }
    }
  }

  (ids + observer_ids).map(id => if honest_ids.has(id) or observer_ids.has(id) {
    ids.map(
      sender => entry(known.filter(fact => fact.0 == id and fact.1 == sender).map(fact => fact.2))
    )
  } else {
    none
  })
}

fn entry(take batches: List<Batch>) -> Entry {
  batches.sort_with((one, other) => comes_before(one, other))
  match batches[..] {
    [] => :silent
    [only] => :batch(only)
    [first, second, ..] => :faulty(first, second, has_more: batches.size >= 3)
  }
}

// Dictionary order: the first code point that differs decides, and what runs out first comes first.
fn comes_before(one: Batch, other: Batch) -> Bool {
  for at in 0..min(one.size, other.size) {
    left = one[at].char_list()
    right = other[at].char_list()
    for place in 0..min(left.size, right.size) {
      if left[place] != right[place] { return Int(left[place]) < Int(right[place]) }
    }

    if left.size != right.size { return left.size < right.size }
  }

  one.size < other.size
}

// What the command should print between its heading and the network's counts.
pub fn printed_lists(plan: Plan, names: [Text]) -> Text {
  var text = ""
  for owner, closing in model(plan) {
    entries = closing else continue
    label = if owner >= plan.roles.size { " (observer)" } else { "" }
    text.add("\nClosing list of {names[owner]}{label}\n")
    for sender, entry in entries {
      text.add("  {names[sender]}: ")
      match entry {
        :silent => text.add("silent, no batch in time\n")
        :faulty(first, second, has_more) => {
          text.add("FAULTY, announced {if has_more { "more than " } else { "" }}two batches\n")
          for batch in [first, second] {
            text.add("    not counted: {printed_batch(batch.value, indent: 6)}")
          }

          if first.size == second.size { text.add(printed_difference(first.value, second.value)) }
        }
        :batch(batch) => text.add(printed_batch(batch.value, indent: 4))
      }
    }
  }

  text
}

fn printed_batch(comments: [Text], indent: Size) -> Text {
  var text = if comments.size == 1 { "1 comment\n" } else { "{comments.size} comments\n" }
  for comment in comments { text.add("{" ".repeat(indent)}\"{comment}\"\n") }
  text
}

// The generated comments are short, and in ASCII.
fn printed_difference(first: [Text], second: [Text]) -> Text {
  var comment = 0, at = 0
  while first[comment] == second[comment] { comment += 1 }
  while first[comment].get(at) == second[comment].get(at) { at += 1 }
  codes = [first, second].map(batch => match batch[comment].get(at) {
    some(byte) => "U+00{Int(byte).hex(2).upper_ascii()}"
    none => "end"
  })

  "    first difference: character {at + 1} of comment {comment + 1} ({codes.join(" against ")})\n"
}
