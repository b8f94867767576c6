// The staff's first screen: what's waiting for the owner, and what the shop has to do.
import icons { Icon }
import locale
import ../../share/money { Amount, dollars }
import ../../share/status { Status }
import ../../src/account
import ../../src/desk { Overrun }
import ../../src/jobs { Job }
import ./layout { Shell }
import ./orders_card { OrdersCard }
import ./parts { KindIcon, ReportButton, ReportTime, StatusBadge }
import ./small_estimates_button { ApproveSmallOnes }
import ./weighing { Bars }

view DeskScreen() at "/desk" in Shell {
  live me = await Server.account.me()
  live overview = await Server.desk.overview()
  live with_owner = having(@overview.jobs, [:with_owner])
  var limit: Amount? = 50

  <title>"Repair desk"</title>
  <header>
    <hgroup>
      <h1>"Repair desk"</h1>
      <p>{summary(@overview.jobs)}</p>
    </hgroup>
    if @overview.has_machines { <ReportButton/> }
  </header>
  if not @overview.has_machines and @me.is_owner { <FirstSteps/> }
  if @me.is_owner {
    <WithOwner title="Fix it or retire it? These need your decision" listed={@with_owner}>
      <ApproveSmallOnes with_owner={@with_owner} limit={edit @limit}/>
    </WithOwner>
  }
  <div class="lanes">
    <Lane title="To estimate" listed={having(@overview.jobs, [:needs_estimate, :sent_back])}/>
    <Lane title="Ready to start" listed={having(@overview.jobs, [:within_value, :approved])}/>
    <Lane title="Under way" listed={having(@overview.jobs, [:under_way])}/>
  </div>
  if not @me.is_owner {
    <WithOwner title="Waiting for the owner" listed={@with_owner}/>
  }
  if not @overview.orders.is_empty() {
    <OrdersCard listed={@overview.orders} may_end={@me.is_owner}/>
  }
  if not @overview.overruns.is_empty() { <Overruns overruns={@overview.overruns}/> }
}

// Machines that can't be used come first, and then whichever has waited longest.
fn having(open: [Job], statuses: [Status]) -> List<Job> {
  open.filter(job => statuses.has(job.case.status)).sorted_by(job => not job.is_down)
}

fn summary(open: [Job]) -> Text {
  if open.is_empty() { return "There are no open requests." }
  down = Set.of(open.filter(job => job.is_down).map(job => copy job.machine.id)).size
  "{open.size.with_noun("open request", "open requests")}, {down.with_noun("machine", "machines")} out of action"
}

view FirstSteps() {
  <div class="card stack">
    <h2>"Set up your desk"</h2>
    <p>"Add each machine with its price and expected life, then invite your mechanic and crew."</p>
    <div class="row">
      <a class="button primary" href="/add-machine"><Icon name={icons.plus}/>"Add a machine"</a>
      <a class="button" href="/people">"Invite people"</a>
    </div>
  </div>
}

view WithOwner(title: Str, listed: [Job], children: view()) {
  if listed.is_empty() { return }
  <div class="stack with-owner">
    <h2>{title}</h2>
    children()
    <div class="tiles">
      for job in listed { <JobCard job={job}/> }
    </div>
  </div>
}

view Lane(title: Str, listed: [Job]) {
  <div class="lane" role="group" aria-label={title}>
    <h2>{title} <span class="badge">"{listed.size}"</span></h2>
    if listed.is_empty() { <p class="muted">"Nothing here."</p> }
    for job in listed { <JobCard job={job}/> }
  </div>
}

view JobCard(job: Job) {
  status = job.case.status

  <a class="card job-card" href="/requests/{job.id}">
    <div class="row titled">
      <KindIcon kind={job.machine.kind}/>
      <div class="two-lines">
        <h3>{job.machine.name}</h3>
        <small>{job.machine.model}</small>
      </div>
      if job.case.estimate is some(estimate) {
        <strong class="end amount">{dollars(estimate.amount)}</strong>
      }
    </div>
    <p class="typed">{job.trouble}</p>
    if status is :with_owner and job.case.estimate is some(estimate) {
      <p class="work"><small>"Work to be done"</small><span>{estimate.work}</span></p>
      <Bars balance={job.case.balance} estimate={estimate.amount} is_small={true}/>
      if estimate.is_resubmitted {
        <small>"An earlier estimate was sent back."</small>
      }
    }
    <div class="row">
      <small class="muted">
        "{job.reporter}, " <ReportTime at={job.reported_at}/>
      </small>
      if job.is_down { <span class="badge danger">"Can't be used"</span> }
      if status is :sent_back | :approved { <StatusBadge status={status}/> }
    </div>
  </a>
}

view Overruns(overruns: [Overrun]) {
  <div class="card stack overruns">
    <h2>"Over the estimate in the last 30 days"</h2>
    <ul class="list">
      for overrun in overruns {
        <li>
          <div>
            <a class="typed" href="/requests/{overrun.request_id}">
              "{overrun.machine_name}: {overrun.work}"
            </a>
            <small>
              "Estimated at {dollars(overrun.estimate)}, and cost {dollars(overrun.cost)} on {locale.date(overrun.paid_on, :month_and_day)}"
            </small>
          </div>
          <span class="badge warning">"{dollars(overrun.cost - overrun.estimate)} over"</span>
        </li>
      }
    </ul>
  </div>
}
