// Reads a printed comment as a person would, or returns none if it's malformed.
fn unquoted(printed: Str) -> Text? {
  var rest = try (try printed.strip_prefix(`"`)).strip_suffix(`"`), comment = ""
  loop {
    (plain, after) = rest.cut('\\')
    if plain.has('"') { return none }
    comment.add(plain)
    escape = after else return comment
    if escape.strip_prefix(`u{`) is some(code) {
      (digits, following) = code.cut('}')
      comment.push_char(try Char.of(u32(try digits.parse_digits(16))))
      rest = try following
    } else {
      comment.add(if escape.starts_with("n") { "\n" } else { escape.first_bytes(1) })
      rest = escape[1..]
    }
  }
}

test "a comment is safe to print, and reads back, so no two print alike" (before: Text, c: Char) {
  for tricky in [
    "",
    "\"",
    "\\",
    `\n`,
    "\n",
    `\u{0009}`,
    "\t",
    "\r",
    "\u{85}",
    "\u{2028}",
    "\u{202e}",
  ] {
    comment = "{before}{tricky}{c}"
    expect unquoted(quoted(comment)) == comment
    expect not quoted(comment).char_list().any(printed => printed.is_unsafe_to_print())
  }
}

test "a comment can't pass for another line of the list" {
  comments: List<Text> = ["ok\"\n  b: FAULTY, announced two batches", ""]
  list: ClosingList = [:batch(Frozen.of(comments)), :silent]
  expect closing_list(0, list, ["a", "b"]).lines() == [
    "Closing list of a",
    "  a: 2 comments",
    `    "ok\"\n  b: FAULTY, announced two batches"`,
    `    ""`,
    "  b: silent, no batch in time",
  ]
}
