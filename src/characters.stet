// Names a character in a way that can be read even if the character itself can't be seen.

pub fn code_point(c: Char) -> Text { "U+{Int(c).hex(4).upper_ascii()}" }

expect code_point('\t') == "U+0009"
expect code_point('\u{1f68c}') == "U+1F68C"
