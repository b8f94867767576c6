// The owner's forms for adding a machine, recording a replacement's arrival and editing one.
import editing { Draft }
import router
import ../../share/kinds { Kind }
import ../../src/account
import ../../src/fleet
import ../../src/machines { Details }
import ../../src/orders
import ./layout { Field, Shell }
import ./parts { MoneyField }

// Spares anyone else from filling in a form that the server would refuse.
view OwnerOnly(children: view()) in Shell {
  live me = await Server.account.me()

  if @me.is_owner { children() } else { <h1>"Only the owner can add or edit a machine."</h1> }
}

view AddMachine() at "/add-machine" in OwnerOnly {
  var draft = Draft<Details>.blank()

  <title>"Add a machine"</title>
  <form
    class="card form-card"
    edits={edit @draft}
    key={1}
    on.submit={
      id = await Server.machines.add(form)
      router.push("/machines/{id}")
    }
  >
    <h1>"Add a machine"</h1>
    <MachineFields machine={edit @draft}/>
    <footer>
      <button type="button" on.click={router.push("/machines")}>"Cancel"</button>
      <button class="primary">"Add machine"</button>
    </footer>
  </form>
}

// The address names the order, so a form that's left open can't end a later one.
view RecordArrival(id: Text, order_id: Text) at "/machines/{id}/arrival/{order_id}" in OwnerOnly {
  live file = await Server.fleet.file(id)
  var draft = Draft<Details>.blank().preset((edit new) => if @file.quote is some(quote) {
    new.set(Details {
      ..@file.details,
      model: quote.terms.model,
      price: quote.terms.price,
      bought_on: @file.today,
      life_years: quote.terms.life_years,
    })
  })

  <title>"Add the replacement for {@file.tag.name}"</title>
  <form
    class="card form-card"
    edits={edit @draft}
    key={order_id}
    on.submit={
      new_id = await Server.orders.arrive(id, order_id, form)
      router.push("/machines/{new_id}")
    }
  >
    <h1 class="typed">"Add the replacement for {@file.tag.name}"</h1>
    if @file.order?.id != order_id { <p class="alert warning">"This order has ended."</p> }
    <MachineFields machine={edit @draft}/>
    <footer>
      <button type="button" on.click={router.push("/machines/{id}")}>"Cancel"</button>
      <button class="primary">"Add machine"</button>
    </footer>
  </form>
}

view EditMachine(id: Text) at "/machines/{id}/edit" in OwnerOnly {
  live file = await Server.fleet.file(id)
  var draft = Draft.of(@file.details)

  <title>"Edit {@file.tag.name}"</title>
  <form
    class="card form-card"
    edits={edit @draft}
    key={id}
    on.submit={
      await Server.machines.update(id, form)
      router.push("/machines/{id}")
    }
  >
    <h1>"Edit {@file.tag.name}"</h1>
    <MachineFields machine={edit @draft}/>
    <footer>
      <button type="button" on.click={router.push("/machines/{id}")}>"Cancel"</button>
      <button class="primary">"Save"</button>
    </footer>
  </form>
}

view MachineFields(edit machine: Draft<Details>) {
  <div class="pair">
    <Field label="Name" value={edit @machine.name} placeholder="Mower 4" required autofocus/>
    <label>
      "Kind"
      <select value={edit @machine.kind}>
        for kind in Kind.all { <option value={kind.name}>{kind.label}</option> }
      </select>
    </label>
  </div>
  <Field label="Make and model" value={edit @machine.model} placeholder="Toro TurfMaster 30"/>
  <div class="pair">
    <MoneyField label="Purchase price" value={edit @machine.price}/>
    <Field label="Bought on" type="date" value={edit @machine.bought_on} required/>
  </div>
  <Field
    label="Expected life in years"
    inputmode="numeric"
    value={edit @machine.life_years}
    required
  />
  <p class="muted">"Its value falls evenly from the price to nothing over that time."</p>
}
