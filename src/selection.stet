// Whose lists are printed: everyone's, or just the one that `--list` names.
import ./scenario { Scenario }
import ./simulation { PartyId }

pub type Selection = everyone | only(PartyId)

pub type NoList = unknown(name: Text) | colluder(name: Text)

pub table NoList.message(self) -> Text {
  :unknown(name)  => "--list names {name}, which isn't an office or an observer"
  :colluder(name) => "--list names {name}, which is a colluder and keeps no list"
}

// Whether this selects the honest office or observer that has the name, or everyone if there's
// none.
pub spec fn Selection.is_named_by(self, name: Text?, scene: Scenario) -> Bool {
  match self {
    :everyone => name is none
    :only(id) => name is some(given)
      and scene.names.get(id) == given
      and scene.plan.roles.get(id) is not some(:colluder)
  }
}

pub fn select(name: Text?, scene: Scenario) -> Selection {
  claim if succeeds { result.is_named_by(name, scene) }

  given = name else return :everyone
  id = scene.names.find_where(known => known == given) else fail NoList.unknown(given)
  if scene.plan.roles.get(id) is some(:colluder) { fail NoList.colluder(given) }
  :only(id)
}

pub fn Selection.includes(self, party: PartyId) -> Bool {
  match self {
    :everyone => true
    :only(id) => id == party
  }
}
