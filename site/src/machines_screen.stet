// The list of machines.
import ../../src/machines
import ./layout { Shell }

view MachinesScreen() at "/" in Shell {
  live fleet = await Server.machines.in_service()

  <h1>"Machines"</h1>
  if @fleet.is_empty() { <p class="empty">"There are no machines yet."</p> }
  <ul class="list">
    for machine in @fleet { <li>{machine.name}</li> }
  </ul>
}
