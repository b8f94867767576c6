// A request's estimate, and the buttons and forms for whatever the server says may be done next.
import calls { Seen }
import widgets/toasts
import ../../share/money { Amount, dollars, Usd }
import ../../share/status { Status }
import ../../src/fleet { MachineFile }
import ../../src/jobs { Job, ShownEstimate, Version }
import ../../src/repairs
import ./layout { Field }
import ./parts { MoneyField, ReasonDialog }
import ./retirement_buttons { RetireOrReplace }
import ./verdict_buttons { VerdictButtons }

table guidance(status: Status) -> Str {
  :needs_estimate => "The chart follows the amount as you type it."
  :with_owner     => "This can't start until the owner approves it."
  :sent_back      => "The owner wants a new estimate, which will go to them whatever its amount."
  :within_value   => "This can start without the owner."
  :approved       => "The owner approved this estimate. A new one is weighed afresh."
  :under_way      => "The repair is under way."
  :finished       => "The repair is finished."
  :withdrawn      => "The report was withdrawn."
  :dismissed      => "This was closed with no repair."
  :retired        => "This was closed when the owner retired the machine."
}

// `typed` is the amount that's in the estimate's form, while that's open.
pub view NextStep(job: Job, machine: MachineFile, edit typed: Amount?) {
  live decision = calls.deciding_on(job.case.version)
  var is_revising = false
  var is_dismissing = false
  live is_estimating = job.actions.has(:estimate) and (job.case.estimate is none or @is_revising)

  task forget_typing {
    run while not @is_estimating

    @typed = none
  }

  <div class="card stack next-step" tabindex="-1">
    <h2>"Estimate"</h2>
    if job.case.estimate is some(estimate) {
      <EstimateSummary
        estimate={estimate}
        real_cost={job.real_cost}
        is_retired={job.case.status is :retired}
      />
    }
    if job.case.status is :with_owner and job.case.estimate?.is_resubmitted == true {
      <p class="alert warning">
        "An earlier estimate was sent back, so this one needs the owner, whatever its amount."
      </p>
    }
    <p class="muted">{guidance(job.case.status)}</p>
    if job.case.version.stage is :stopped {
      <p class="alert">
        "This repair was stopped partway. Its earlier estimate still counts against other repairs, unless a higher one is approved. To give it up, revise it to what was spent, and then start and finish it. Say what's left to fix under “Still wrong”, so that the machine stays out of service."
      </p>
    }
    if @is_estimating {
      <EstimateForm
        job={job}
        seen={@decision.seen}
        typed={edit @typed}
        on.close={@is_revising = false}
      />
    } else {
      if job.actions.has(:start) {
        <button class="primary" on.click={await Server.repairs.start(@decision.seen)}>
          "Start the repair"
        </button>
      }
      if job.actions.has(:finish) {
        <FinishForm seen={@decision.seen} warning={closing_warning(job, machine)}/>
      }
      <div class="verdicts">
        <VerdictButtons job={job}/>
        if job.actions.has(:approve) { <RetireOrReplace file={machine}/> }
      </div>
    }
    if job.actions.has(:estimate) {
      <div class="row lesser">
        if not @is_estimating {
          <button class="link" on.click={@is_revising = true}>"Revise the estimate"</button>
        }
        if job.actions.has(:dismiss) {
          <button class="link" on.click={@is_dismissing = true}>"Close with no repair"</button>
        }
      </div>
    }
  </div>
  if @is_dismissing {
    <ReasonDialog
      title="Close with no repair"
      example="A duplicate, or it was out of fuel"
      accept="Close the request"
      warning={closing_warning(job, machine)}
      on.give={await Server.repairs.dismiss(@decision.seen, value)}
      on.close={@is_dismissing = false}
    />
  }
}

fn closing_warning(job: Job, machine: MachineFile) -> Text? {
  if machine.jobs.any(other => other.id != job.id) { return none }
  "This is the last open request for {machine.tag.name}, so workers will be told that it's back in service."
}

view EstimateSummary(estimate: ShownEstimate, real_cost: Usd?, is_retired: Bool) {
  <div class="estimate-summary">
    <strong>{dollars(estimate.amount)}</strong>
    <p class="typed">{estimate.work}</p>
  </div>
  if estimate.sent_back_for is some(reason) { <p class="alert warning typed">"“{reason}”"</p> }
  if real_cost is some(cost) and is_retired {
    <p class="alert">"{dollars(cost)} was spent before it was cut short."</p>
  } else if real_cost is some(cost) {
    <p class="alert" class.warning={cost > estimate.amount}>
      "The real cost was {dollars(cost)}"
      if cost > estimate.amount {
        ", which is {dollars(cost - estimate.amount)} more."
      } else {
        "."
      }
    </p>
  }
}

view EstimateForm(job: Job, seen: Seen<Version>, edit typed: Amount?, on.close) {
  // allow(unchecked-edit): `seen` refuses this if the estimate has changed since it was shown.
  <form
    on.submit={
      await Server.repairs.estimate(seen, form)
      toasts.show("The estimate is saved.", kind: :success)
      await on.close()
    }
  >
    if job.case.status is :under_way {
      <p class="alert warning">"A new estimate stops the repair until it's started again."</p>
    }
    <MoneyField label="Parts and labor" name="amount" value={edit @typed}/>
    <Field
      label="Work to be done"
      name="work"
      value={job.case.estimate?.work else ""}
      required
      autocomplete="off"
    />
    <footer>
      if job.case.estimate is not none {
        <button type="button" on.click={on.close()}>"Cancel"</button>
      }
      <button class="primary">"Save the estimate"</button>
    </footer>
  </form>
}

// `warning` is what a finish with nothing still wrong would lead to.
view FinishForm(seen: Seen<Version>, warning: Text?) {
  var still_wrong = ""

  <form
    on.submit={
      await Server.repairs.finish(seen, form)
      toasts.show("The real cost is saved.", kind: :success)
    }
  >
    <MoneyField label="Real cost" name="cost"/>
    <div>
      <label>
        "Still wrong"
        <textarea
          name="still_wrong"
          value={edit @still_wrong}
          placeholder="Optional. What you write here opens a new request."
        ></textarea>
      </label>
    </div>
    if @still_wrong.is_blank() and warning is some(words) {
      <p class="alert warning typed" role="status">{words}</p>
    }
    <button class="primary">"Finish the repair"</button>
  </form>
}
