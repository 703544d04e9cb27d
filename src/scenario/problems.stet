// The ways in which a scenario can be wrong, and what its writer is told of each.
part of scenario

pub type Invalid =
  | wrong_form(reason: Text)
  | unprintable_name(place: Text, character: Char)
  | shared_name(name: Text, is_first_an_office: Bool, is_second_an_office: Bool)
  | no_honest_office
  | too_few_rounds(colluder_count: Size)
  | moves_without_colluder
  | whisper_without_observer(office: Text, tactic: Tactic)
  | unplayed_round(round: Int, rounds: Size)
  | unknown_recipient(name: Text)
  | unknown_office(name: Text)
  | observer_as_office(name: Text)

pub fn Invalid.message(self) -> Text {
  match self {
    :wrong_form(reason) => reason
    :unprintable_name(place, c) =>
      "\"{place}\": has the character {code_point(c)}, which can't be printed"
    :shared_name(name, first, second) => "{namesakes(first, second)} are named {name}"
    :no_honest_office => "there is no honest office"
    :too_few_rounds(count) =>
      "with {count.with_noun("colluder", "colluders")}, rounds must be at least {count + 1}"
    :moves_without_colluder => "there are moves, but no colluder to make them"
    :whisper_without_observer(office, tactic) =>
      "{office} plays {tactic.name}, but there is no observer"
    :unplayed_round(round, rounds) => "a move is in round {round}, but the rounds are 1 to {rounds}"
    :unknown_recipient(name) => "a move names {name}, which isn't an office or an observer"
    :unknown_office(name) => "a move names {name}, which isn't an office"
    :observer_as_office(name) =>
      "a move names {name} as its sender or an endorser, but it's an observer"
  }
}

table namesakes(is_first_an_office: Bool, is_second_an_office: Bool) -> Str {
  true  | true  => "two offices"
  false | false => "two observers"
  _     | _     => "an office and an observer"
}

// Says why the JSON reader refused the source.
fn form_problem(error: json.Error, source: [u8]) -> Invalid {
  if refused_name(error, source) is some(name) and first_unprintable(name) is some(character) {
    return :unprintable_name(error.path, character)
  }

  :wrong_form("{error}")
}

// Returns the name that the JSON reader refused, or none if it refused something else.
//
// The message on `Name` is a constant, so it can't say which character is at fault, and the error
// has only the name's position. So that one string is read again. Checking the names afterwards
// would avoid this, but a bad name would then be passed over for any later mistake in the form.
fn refused_name(error: json.Error, source: [u8]) -> Text? {
  // No other type in the form has a message of its own.
  if error.has_own_message() { string_at(source, try error.offset) } else { none }
}

// Reads the JSON string whose opening quote is at `start`.
fn string_at(source: [u8], start: Size) -> Text? {
  var end = start + 1
  while (try source.get(end)) != '"' {
    end += if source[end] == '\\' { 2 } else { 1 }
  }

  json.unquote(try source[start..end + 1].utf8())
}
