// Words the result of a simulation for a person to read.
part report/wording

import ./chains { Batch }
import ./characters { code_point }
import ./ledgers { Entry }
import ./network { Traffic }
import ./scenario { Scenario }
import ./simulation { ClosingList, Event, PartyId }

pub fn heading(scenario: Scenario) -> Text {
  plan = scenario.plan
  offices = plan.office_count().with_noun("office", "offices")
  colluders = simulation.colluder_count(plan.roles).with_noun("colluder", "colluders")
  var text = "{offices}, {colluders}, {plan.rounds.with_noun("round", "rounds")}"
  if plan.observer_count > 0 {
    text.add(", {plan.observer_count.with_noun("observer", "observers")}")
  }

  text + "\n"
}

pub fn event_line(event: Event, names: [Text]) -> Text {
  announcement = event.chain.announcement
  comments = announcement.batch.size.with_noun("comment", "comments")
  endorsers = event.chain.endorsers.map(id => names[id]).join(" > ")
  subject = "{comments} from {names[announcement.sender]} [{endorsers}]"
  action = match event.flaw {
    none => "accepts {subject}"
    some(flaw) => "refuses {subject}: {flaw.message}"
  }

  "round {event.round}: {names[event.party]} {action}\n"
}

pub fn closing_list(owner: PartyId, list: ClosingList, names: [Text]) -> Text {
  claim owner < names.size and list.size <= names.size and result == shown_list(owner, list, names)

  // Every office has an entry, and the observers' ids come after theirs.
  label = if owner < list.size { "" } else { " (observer)" }
  var text = "Closing list of {names[owner]}{label}\n"
  for sender, entry in list { text.add("  {names[sender]}: {describe(entry)}") }
  text
}

fn describe(entry: Entry) -> Text {
  claim result == shown_entry(entry)

  match entry {
    :silent => "silent, no batch in time\n"
    :faulty(first, second, has_more) => {
      count = if has_more { "more than two" } else { "two" }
      "FAULTY, announced {count} batches\n"
        + not_counted(first)
        + not_counted(second)
        + first_difference(first, second)
    }
    :batch(batch) => describe_batch(batch, indent: "    ")
  }
}

fn not_counted(batch: Batch) -> Text {
  "    not counted: " + describe_batch(batch, indent: "      ")
}

// Two batches can look the same, so unless their counts tell them apart, this line does.
fn first_difference(first: Batch, second: Batch) -> Text {
  claim result == shown_difference(first, second)

  if first.size != second.size or first == second { return "" }
  comment = first.value.common_prefix(second.value).size
  prove first_mismatch(first.value, second.value) == comment
  one = first[comment].char_list()
  other = second[comment].char_list()
  character = one.common_prefix(other).size
  proof chars_differ(first[comment], second[comment])
  prove first_mismatch(utf8_chars(first[comment]), utf8_chars(second[comment])) == character
  prove utf8_chars(first[comment]).get(character) == one.get(character).map(c => Int(c))
  prove utf8_chars(second[comment]).get(character) == other.get(character).map(c => Int(c))
  place = "character {(character + 1).with_commas()} of comment {(comment + 1).with_commas()}"
  "    first difference: {place} ({char_or_end(one.get(character))} against {char_or_end(other.get(character))})\n"
}

fn char_or_end(found: Char?) -> Text {
  claim result == shown_code(found.map(c => Int(c)))

  if found is some(c) { code_point(c) } else { "end" }
}

// The count, and then each comment on a line of its own.
fn describe_batch(batch: Batch, indent: Str) -> Text {
  claim result == shown_batch(batch, indent)

  var text = "{batch.size.with_noun("comment", "comments")}\n"
  for comment in batch.value { text.add("{indent}{quoted(comment)}\n") }
  text
}

// Anyone can submit a comment, so one mustn't be able to pass for another line of the list, or
// control the terminal. Different comments still print differently.
fn quoted(comment: Str) -> Text {
  claim result == shown_comment(comment)

  // It stays on its own line, and has no ASCII control character.
  claim every byte in result.bytes { byte >= ' ' and byte != 0x7f }

  var text = "\""
  for c in comment.chars {
    invariant text.bytes + shown_chars(_rest) == ['"'] + shown_chars(comment)

    if c is '"' | '\\' {
      text.push('\\')
      text.push_char(c)
    } else if c == '\n' {
      text.add(`\n`)
    } else if c.is_unsafe_to_print() {
      text.add("\\u\{{Int(c).hex(4)}}")
    } else {
      text.push_char(c)
    }
  }

  text + "\""
}

expect quoted("café \"a\\b\"") == `"café \"a\\b\""`
expect quoted("a\n  b: FAULTY\t\u{1b}[2J\u{202e}") == `"a\n  b: FAULTY\u{0009}\u{001b}[2J\u{202e}"`

pub fn traffic(counts: Traffic) -> Text {
  packets = counts.packets.with_noun("packet", "packets")
  retries = counts.retries.with_noun("retry", "retries")
  "\nNetwork: {packets}, {retries}, {counts.duplicates.with_noun("duplicate", "duplicates")}\n"
}
