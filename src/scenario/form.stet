// The form of a scenario file. The JSON reader refuses anything that doesn't fit these types.
part of scenario

data ScenarioFile is Json {
  offices: List<OfficeSpec>,
  observers: List<Name> = [],
  rounds: Size?,
  moves: List<MoveSpec> = [],
}

// An office with a tactic is a colluder.
data OfficeSpec is Json { name: Name, comments: List<Text> = [], tactic: Tactic? }

data MoveSpec is Json {
  round: Int,
  to: List<Name>,
  sender: Name,
  comments: List<Text>,
  endorsers: List<Name>,
  late: Bool = false,
}

type Name = Text where is_printable(it), "must be one line of text that isn't blank"

fn is_printable(name: Str) -> Bool { not name.is_blank() and first_unprintable(name) is none }

fn first_unprintable(name: Str) -> Char? { name.chars.first_where(c => c.is_unsafe_to_print()) }
