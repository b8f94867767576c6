// One machine, as the staff see it.
import locale
import ../../share/money { dollars }
import ../../src/account
import ../../src/fleet { MachineFile }
import ./layout { Shell }
import ./life_chart { LifeChart }

view MachineScreen(id: Text) at "/machines/{id}" in Shell {
  live me = await Server.account.me()
  live file = await Server.fleet.file(id)

  <title>{@file.tag.name}</title>
  <header>
    <hgroup>
      <h1>{@file.tag.name}</h1>
      <p>{@file.tag.model}</p>
    </hgroup>
    if @me.is_owner { <a class="button" href="/machines/{id}/edit">"Edit"</a> }
  </header>
  <Figures file={@file}/>
  <div class="card stack">
    <h2>"Value and repairs over its life"</h2>
    <LifeChart file={@file} unbilled={@file.balance.under_way}/>
  </div>
}

view Figures(file: MachineFile) {
  <dl class="stats">
    <div>
      <dt>"Price"</dt>
      <dd>{dollars(file.details.price)}</dd>
      <dd>"Bought {locale.date(file.details.bought_on)}"</dd>
    </div>
    <div>
      <dt>"Value left"</dt>
      <dd>{dollars(file.balance.value)}</dd>
      <dd>"Expected to last {file.details.life_years.with_noun("year", "years")}"</dd>
    </div>
    <div>
      <dt>"Past year's repairs"</dt>
      <dd>{dollars(file.balance.costs())}</dd>
      if file.balance.under_way > 0 {
        <dd>"{dollars(file.balance.under_way)} of that is under way"</dd>
      }
    </div>
    <div>
      if file.balance.headroom() >= 0 {
        <dt>"Room for repairs"</dt>
        <dd>{dollars(file.balance.headroom())}</dd>
        <dd>"More than that needs the owner"</dd>
      } else {
        <dt>"Over its value by"</dt>
        <dd class="danger">{dollars(-file.balance.headroom())}</dd>
        <dd>"Any repair needs the owner"</dd>
      }
    </div>
  </dl>
}
