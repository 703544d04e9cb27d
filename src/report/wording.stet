// What the printed lists have to say, for the claims in report.stet and main.stet. None of this is
// compiled into the program.
part of report

// Every honest office's list and then every observer's, in order, each after a blank line.
pub spec fn shown_lists(lists: [ClosingList?], names: [Text]) -> [u8] {
  range_list(0, min(lists.size, names.size)).flat_map(id => match lists[id] {
    some(list) => ['\n'] + shown_list(id, list, names)
    none => []
  })
}

pub spec fn shown_list(owner: Int, list: [Entry], names: [Text]) -> [u8] {
  name = names.get(owner) else return []
  title = if owner < list.size {
    "Closing list of {name}\n".bytes
  } else {
    "Closing list of {name} (observer)\n".bytes
  }

  title + range_list(0, min(list.size, names.size))
    .flat_map(sender => "  {names[sender]}: ".bytes + shown_entry(list[sender]))
}

spec fn shown_entry(entry: Entry) -> [u8] {
  match entry {
    :silent => "silent, no batch in time\n".bytes
    :faulty(first, second, has_more) => shown_charge(has_more)
      + "    not counted: ".bytes
      + shown_batch(first, "      ")
      + "    not counted: ".bytes
      + shown_batch(second, "      ")
      + shown_difference(first, second)
    :batch(batch) => shown_batch(batch, "    ")
  }
}

spec fn shown_charge(has_more: Bool) -> [u8] {
  if has_more {
    "FAULTY, announced more than two batches\n".bytes
  } else {
    "FAULTY, announced two batches\n".bytes
  }
}

// The first comment in which two batches differ, and the first code point in which those do.
spec fn shown_difference(first: Batch, second: Batch) -> [u8] {
  opaque

  // However alike two different batches look, they have different counts or this line.
  claim (result.size > 0) == (first != second and first.size == second.size)

  if first.size != second.size { return [] }
  comment = first_mismatch(first.value, second.value) else return []
  proof chars_differ(first[comment], second[comment])
  one = utf8_chars(first[comment])
  other = utf8_chars(second[comment])
  character = first_mismatch(one, other) else return []

  "    first difference: character ".bytes
    + decimal_with_commas(character + 1)
    + " of comment ".bytes
    + decimal_with_commas(comment + 1)
    + " (".bytes
    + shown_code(one.get(character))
    + " against ".bytes
    + shown_code(other.get(character))
    + ")\n".bytes
}

// The first position at which two lists have different items, or just one of them has ended.
spec fn first_mismatch<T: Exact>(one: [T], other: [T]) -> Int? {
  claim match result {
    none => one == other
    some(at) => 0 <= at <= min(one.size, other.size)
      and one.get(at) != other.get(at)
      and every before in 0..at { one[before] == other[before] }
  }

  range_list(0, one.size + 1).find_where(at => one.get(at) != other.get(at))
}

// Different texts differ in some code point, or in where they end.
proof fn chars_differ(one: Str, other: Str) {
  require one != other
  claim utf8_chars(one) != utf8_chars(other)
}

spec fn shown_code(code: Int?) -> [u8] {
  if code is some(number) and 0 <= number <= 0x10ffff {
    "U+".bytes + number.hex(4).upper_ascii().bytes
  } else {
    "end".bytes
  }
}

spec fn shown_batch(batch: Batch, indent: [u8]) -> [u8] {
  decimal_with_commas(batch.size)
    + (if batch.size == 1 { " comment\n" } else { " comments\n" }).bytes
    + batch.value.flat_map(comment => indent + shown_comment(comment) + ['\n'])
}

spec fn shown_comment(comment: [u8]) -> [u8] { ['"'] + shown_chars(comment) + ['"'] }

spec fn shown_chars(text: [u8]) -> [u8] { utf8_chars(text).flat_map(code => shown_char(code)) }

spec fn shown_char(code: Int) -> [u8] {
  if not 0 <= code <= 0x10ffff { return [] }
  c = Char.of(u32(code)) else return []
  match c {
    '"' => `\"`.bytes
    '\\' => `\\`.bytes
    '\n' => `\n`.bytes
    _ if c.is_unsafe_to_print() => `\u{`.bytes + code.hex(4).bytes + ['}']
    else => "{c}".bytes
  }
}
