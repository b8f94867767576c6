// One machine, as the staff see it.
import locale
import ../../share/money { dollars }
import ../../src/account
import ../../src/fleet { MachineFile }
import ./layout { Shell }

view MachineScreen(id: Text) at "/machines/{id}" in Shell {
  live me = await Server.account.me()
  live file = await Server.fleet.file(id)

  <title>{@file.tag.name}</title>
  <header>
    <hgroup>
      <h1>{@file.tag.name}</h1>
      <p>{@file.tag.model}</p>
    </hgroup>
    if @me.is_owner { <a class="button" href="/machines/{id}/edit">"Edit"</a> }
  </header>
  <Figures file={@file}/>
}

view Figures(file: MachineFile) {
  <dl class="stats">
    <div>
      <dt>"Price"</dt>
      <dd>{dollars(file.details.price)}</dd>
      <dd>"Bought {locale.date(file.details.bought_on)}"</dd>
    </div>
    <div>
      <dt>"Value left"</dt>
      <dd>{dollars(file.value)}</dd>
      <dd>"Expected to last {file.details.life_years.with_noun("year", "years")}"</dd>
    </div>
  </dl>
}
