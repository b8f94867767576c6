// One machine, as the staff see it.
import locale
import ../../share/money { dollars, Usd }
import ../../src/account
import ../../src/fleet { MachineFile }
import ../../src/machines { MachineTag }
import ./bills_card { BillsCard }
import ./history_card { History }
import ./layout { Shell }
import ./life_chart { LifeChart }
import ./orders_card { OrderButtons }
import ./parts { JobList, MachineTitle }
import ./quote_card { QuoteCard }
import ./retirement_buttons { RetireOrReplace }

view MachineScreen(id: Text) at "/machines/{id}" in Shell {
  live me = await Server.account.me()
  live file = await Server.fleet.file(id)

  <title>{@file.tag.name}</title>
  <header>
    <MachineTitle tag={@file.tag}/>
    <div class="row end">
      if @file.retired_at is none {
        <a class="button" href="/report?machine={id}">"Report trouble"</a>
      }
      if @file.may_change { <a class="button" href="/machines/{id}/edit">"Edit"</a> }
      <RetireOrReplace file={@file}/>
    </div>
  </header>
  if @file.retired_at is some(moment) {
    <p class="alert warning">"This machine was retired on {locale.moment_date(moment)}."</p>
  }
  if @file.replaces is some(tag) { <Link words="It replaced" tag={tag}/> }
  if @file.replaced_by is some(tag) { <Link words="It was replaced by" tag={tag}/> }
  <Figures file={@file}/>
  <div class="two-columns">
    <div class="stack">
      <LifeChart file={@file} unbilled={@file.balance.unbilled()}/>
      <BillsCard file={@file} may_edit={@me.is_owner}/>
    </div>
    <div class="stack">
      <JobList title="Open requests" listed={@file.jobs}/>
      <QuoteCard file={@file}>
        if @file.order is some(order) {
          <p class="alert">"This has been on order since {locale.date(order.ordered_on)}."</p>
          if @me.is_owner { <OrderButtons key={order.id} order={order}/> }
        }
      </QuoteCard>
      <History entries={@file.history} links_requests={true}/>
    </div>
  </div>
}

view Link(words: Str, tag: MachineTag) {
  <p class="alert succession typed">
    <span>"{words} " <a href="/machines/{tag.id}">{tag.name}</a> "."</span>
  </p>
}

view Figures(file: MachineFile) {
  <dl class="stats">
    <div>
      <dt>"Price"</dt>
      <dd>{dollars(file.details.price)}</dd>
      <dd>"Bought {locale.date(file.details.bought_on)}"</dd>
    </div>
    <div>
      <dt>"Value left"</dt>
      <dd>{dollars(file.balance.value)}</dd>
      <dd>"Expected to last {file.details.life_years.with_noun("year", "years")}"</dd>
    </div>
    <div>
      <dt>"Past year's repairs"</dt>
      <dd>{dollars(file.balance.costs())}</dd>
      if file.balance.begun > 0 {
        <dd>"{dollars(file.balance.begun)} of that is under way"</dd>
      }
      if file.balance.approved > 0 {
        <dd>"{dollars(file.balance.approved)} of that is approved to start"</dd>
      }
    </div>
    <div>
      if file.retired_at is not none {
        <dt>"Repairs over its life"</dt>
        <dd>{dollars(file.bills.sum(bill => Usd(bill.details.amount)))}</dd>
      } else if file.balance.headroom() >= 0 {
        <dt>"Room for repairs"</dt>
        <dd>{dollars(file.balance.headroom())}</dd>
        <dd>"More than that needs the owner"</dd>
      } else {
        <dt>"Over its value by"</dt>
        <dd class="danger">{dollars(-file.balance.headroom())}</dd>
        <dd>"Any repair needs the owner"</dd>
      }
    </div>
  </dl>
}
