// The first screen.
import ../../src/machines
import ./layout { Shell }

view Home() at "/" in Shell {
  live tags = await Server.machines.in_service()

  <h1>"Machines"</h1>
  if @tags.is_empty() { <p class="empty">"There are no machines yet."</p> }
  <ul class="list">
    for tag in @tags { <li>{tag.name}</li> }
  </ul>
}
