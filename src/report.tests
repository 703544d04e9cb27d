// Reads a printed comment as a person would, or returns none if it's malformed.
fn unquoted(printed: Str) -> Text? {
  var rest = try (try printed.strip_prefix(`"`)).strip_suffix(`"`), comment = ""
  loop {
    (plain, after) = rest.cut('\\')
    if plain.has('"') { return none }
    comment.add(plain)
    escape = after else return comment
    if escape.strip_prefix(`u{`) is some(code) {
      (digits, following) = code.cut('}')
      comment.push_char(try Char.of(u32(try digits.parse_digits(16))))
      rest = try following
    } else {
      comment.add(if escape.starts_with("n") { "\n" } else { escape.first_bytes(1) })
      rest = escape[1..]
    }
  }
}

test "a comment is safe to print, and reads back, so no two print alike" (before: Text, c: Char) {
  for tricky in [
    "",
    "\"",
    "\\",
    `\n`,
    "\n",
    `\u{0009}`,
    "\t",
    "\r",
    "\u{85}",
    "\u{2028}",
    "\u{202e}",
  ] {
    comment = "{before}{tricky}{c}"
    expect unquoted(quoted(comment)) == comment
    expect not quoted(comment).char_list().any(printed => printed.is_unsafe_to_print())
  }
}

test "a comment can't pass for another line of the list" {
  comments: List<Text> = ["ok\"\n  b: FAULTY, announced two batches", ""]
  list: ClosingList = [:batch(Frozen.of(comments)), :silent]
  expect closing_list(0, list, ["a", "b"]).lines() == [
    "Closing list of a",
    "  a: 2 comments",
    `    "ok\"\n  b: FAULTY, announced two batches"`,
    `    ""`,
    "  b: silent, no batch in time",
  ]
}

// How a comment goes on from the place where it differs from another. With no `char`, it ends
// there.
data Fork { char: Char?, rest: Text }

fn Fork.comment(self, start: Str) -> Text {
  if @char is some(c) { "{start}{c}{@rest}" } else { start }
}

fn Fork.label(self) -> Text {
  c = @char else return "end"
  var digits = "", left = Int(c)
  while left > 0 or digits.size < 4 {
    digits = "{Char("0123456789ABCDEF"[left % 16])}{digits}"
    left /= 16
  }

  "U+{digits}"
}

fn faulty_lines(first: [Text], second: [Text], has_more: Bool) -> List<Text> {
  entry = Entry.faulty(Frozen.of(first), Frozen.of(second), has_more)
  describe(entry).lines().map(line => Text(line))
}

test "batches of the same size are followed by the place where they were made to differ" (
  same: List<Text>,
  start: Text,
  one: Fork,
  other: Fork,
  later: List<(Text, Text)>,
  has_more: Bool,
) {
  if one.char == other.char { return }
  first = same + [one.comment(start)] + later.map(pair => pair.0)
  second = same + [other.comment(start)] + later.map(pair => pair.1)
  place =
    "character {(start.char_count() + 1).with_commas()} of comment {(same.size + 1).with_commas()}"
  expect faulty_lines(first, second, has_more)[3 + first.size + second.size..]
    == ["    first difference: {place} ({one.label()} against {other.label()})"]

  // With another comment, the counts tell them apart.
  expect faulty_lines(first, second + [""], has_more).size == 3 + first.size + second.size + 1
}

test "the place of a difference is written like other counts" {
  same = List<Text>.filled(999, "")
  start = "é".repeat(1_233)
  expect faulty_lines(same + [start + "\u{0}"], same + [start + "\u{10ffff}"], has_more: false)
      .last()
    == "    first difference: character 1,234 of comment 1,000 (U+0000 against U+10FFFF)"
}
