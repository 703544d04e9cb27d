// Writes scenario files. These types are apart from the program's own, so that a slip in the form
// that it reads can't change the tests too. A field that's none is left out of the file.
import json { Json }

pub data File is Json {
  offices: List<FileOffice>,
  observers: List<Text>? = none,
  rounds: Size? = none,
  moves: List<FileMove>? = none,
}

pub data FileOffice is Json { name: Text, comments: List<Text>? = none, tactic: Text? = none }

pub data FileMove is Json {
  round: Int,
  to: List<Text>,
  sender: Text,
  comments: List<Text>,
  endorsers: List<Text>,
  late: Bool? = none,
}

// The file as a person might write it, with spaces and line breaks.
pub fn File.text(self) -> Text { json.pretty(json.encode(self)) }

pub fn honest(name: Str, take comments: List<Text> = []) -> FileOffice {
  FileOffice { name, comments: if comments.is_empty() { none } else { comments } }
}

pub fn colluder(name: Str, tactic: Str, take comments: List<Text> = []) -> FileOffice {
  FileOffice { ..honest(name, comments), tactic }
}

// A move whose sender is its first endorser.
pub fn send(comments: [Text], round: Int, to: [Text], endorsers: [Text]) -> FileMove {
  FileMove { round, to, sender: endorsers[0], comments, endorsers }
}

pub fn late(take move: FileMove) -> FileMove { FileMove { ..move, late: true } }
