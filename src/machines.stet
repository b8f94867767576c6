// The firm's machines.
import server/backend { User }
import ./records { Kind, Machine }
import ./state { State }

// Says which machine is meant, and nothing of what it's worth.
pub data MachineTag { key id: Text, name: Text, kind: Kind, model: Text }

pub fn MachineTag.new(id: Str, machine: Machine) -> MachineTag {
  MachineTag { id, name: machine.name, kind: machine.kind, model: machine.model }
}

export query in_service(_user: User, db: State) -> List<MachineTag> {
  db.machines.all().map(row => MachineTag(row.key(), row.value()))
}
