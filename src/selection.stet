// Whose list `--list` asks for.
import ./scenario { Scenario }
import ./simulation { PartyId }

pub type NoList = unknown(name: Text) | colluder(name: Text)

pub table NoList.message(self) -> Text {
  :unknown(name)  => "--list names {name}, which isn't an office or an observer"
  :colluder(name) => "--list names {name}, which is a colluder and keeps no list"
}

// Returns the id of the honest office or observer that has this name.
pub fn list_owner(scene: Scenario, name: Str) -> PartyId {
  claim if succeeds {
    scene.names.get(result) == name and scene.plan.roles.get(result) is not some(:colluder)
  }

  id = scene.names.find_where(known => known == name) else fail NoList.unknown(name)
  if scene.plan.roles.get(id) is some(:colluder) { fail NoList.colluder(name) }
  id
}
