// One request, as the staff see it: the trouble, the estimate weighed against the machine, and the
// next step.
import ../../share/money { Amount, Usd }
import ../../src/jobs { Job }
import ./history_card { History }
import ./layout { Shell }
import ./life_chart { LifeChart }
import ./next_step { NextStep }
import ./parts { JobList, MachineTitle, ReportTime, StatusBadge }
import ./quote_card { QuoteCard }
import ./weighing { Bars, Finding, ReplacingBars }

view JobScreen(id: Text) at "/requests/{id}" in Shell {
  live file = await Server.jobs.file(id)
  live job = @file.job
  live stage = @job.case.version.stage
  live others = @file.machine.jobs.filter(other => other.id != id)

  // The charts follow an estimate as it's typed.
  var typed: Amount? = none
  live estimate: Usd? = if @typed is some(amount) {
    Usd(amount)
  } else {
    @job.case.estimate?.amount
  }

  live unbilled: Usd = if @stage.is_open { @estimate else 0 } else { 0 }
  live balance = @job.case.balance

  <title>"Request for {@job.machine.name}"</title>
  <header>
    <MachineTitle tag={@job.machine}/>
    <a class="button end" href="/machines/{@job.machine.id}">"See the machine"</a>
  </header>
  <div class="two-columns">
    <div class="stack">
      <Trouble job={@job}/>
      if @stage.is_open {
        <div class="card stack">
          <Finding balance={@balance} estimate={@estimate} terms={@file.machine.quote?.terms}/>
          <Bars balance={@balance} estimate={@estimate}/>
        </div>
      }
      if @stage is :estimated | :stopped {
        <QuoteCard file={@file.machine}>
          if @file.machine.quote is some(quote) {
            <ReplacingBars terms={quote.terms} balance={@balance} estimate={@unbilled}/>
          }
        </QuoteCard>
      }
      <LifeChart file={@file.machine} unbilled={@balance.unbilled() + @unbilled}/>
    </div>
    <div class="stack">
      <NextStep key={id} job={@job} machine={@file.machine} typed={edit @typed}/>
      <JobList title="Also open for this machine" listed={@others}/>
      <History entries={@file.history}/>
    </div>
  </div>
}

view Trouble(job: Job) {
  <div class="card stack trouble">
    <div class="row">
      <StatusBadge status={job.case.status}/>
      if job.is_down and job.case.version.stage.is_open {
        <span class="status danger">"Can't be used"</span>
      }
    </div>
    <p class="typed">{job.trouble}</p>
    <small class="muted">
      "Reported by {job.reporter}, " <ReportTime at={job.reported_at}/>
    </small>
  </div>
}
