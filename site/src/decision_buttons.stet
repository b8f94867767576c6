// The owner's buttons. Each sends what was on the screen, and is refused if that has changed.
import calls
import page
import widgets/dialog
import widgets/toasts
import ../../share/money { Amount, dollars }
import ../../share/replacing { ReplacementQuote }
import ../../src/decisions { SmallEstimate, Spent }
import ../../src/fleet { MachineFile }
import ../../src/jobs { Job }
import ../../src/orders { Proposal }
import ../../src/quotes { ShownQuote }
import ./parts { MoneyField, ReasonDialog }
import ./quote_card { Terms }

pub view VerdictButtons(job: Job) {
  live decision = calls.deciding_on(job.case)
  var is_sending_back = false

  if job.actions.has(:approve) and job.case.estimate is some(estimate) {
    <button class="primary" on.click={await Server.decisions.approve(@decision.seen)}>
      "Fix it: approve {dollars(estimate.amount)}"
    </button>
  }
  if job.actions.has(:send_back) {
    <button on.click={@is_sending_back = true}>"Send it back"</button>
  }
  if @is_sending_back {
    <ReasonDialog
      title="Ask for a new estimate"
      example="Try a used part"
      accept="Send it back to the shop"
      on.give={await Server.decisions.send_back(@decision.seen, value)}
      on.close={@is_sending_back = false}
    />
  }
}

// `limit` is none while it isn't a valid amount.
pub view ApproveSmallOnes(with_owner: [Job], edit limit: Amount?) {
  // The page would put back what was typed after a reload or Back, but not under a new key.
  var visit = page.uuid()
  live small = if @limit is some(amount) { small_estimates(with_owner, amount) } else { [] }
  live decision = calls.deciding_on(@small)

  fn approve() {
    amount = @limit else return
    await Server.decisions.approve_up_to(amount, @decision.seen)
  }

  <div class="row small-ones">
    <MoneyField key={@visit} label="Up to" value={edit @limit}/>
    <button class="primary" disabled={@small.is_empty()} on.click={await approve()}>
      "Approve {@small.size.with_noun("estimate", "estimates")}, {dollars(@small.sum(it => it.amount))}"
    </button>
  </div>
  if @limit is none {
    <small role="status">"Enter an amount from $0 to $1,000,000."</small>
  }
}

fn small_estimates(with_owner: [Job], limit: Amount) -> List<SmallEstimate> {
  with_owner
    .filter_map(job => {
      amount = try job.case.estimate?.amount
      if amount > limit { return none }
      SmallEstimate { id: job.id, revision: job.case.version.revision, amount }
    })
    .sorted_by(estimate => estimate.id[..])
}

pub view RetireOrReplace(file: MachineFile) {
  <RetireButton file={file}/>
  if file.may_order and file.quote is some(quote) { <ReplaceButton file={file} quote={quote}/> }
}

view RetireButton(file: MachineFile) {
  live decision = calls.deciding_on(file.retirement)
  var is_asking = false

  if not file.may_change { return }
  <button class="danger" on.click={@is_asking = true}>"Retire it"</button>
  if @is_asking {
    <RetirementDialog
      file={file}
      action="Retire {file.tag.name}"
      on.confirm={
        await Server.decisions.retire(@decision.seen, value)
        toasts.show("{file.tag.name} is retired.")
      }
      on.close={@is_asking = false}
    />
  }
}

view ReplaceButton(file: MachineFile, quote: ShownQuote) {
  live decision = calls.deciding_on(Proposal { retirement: file.retirement, quote })
  var is_asking = false

  <button on.click={@is_asking = true}>"Replace it"</button>
  if @is_asking {
    <RetirementDialog
      file={file}
      action="Replace {file.tag.name}"
      terms={quote.terms}
      on.confirm={
        await Server.orders.place(@decision.seen, value)
        toasts.show("A replacement for {file.tag.name} is on order.", kind: :success)
      }
      on.close={@is_asking = false}
    />
  }
}

// Asks what was spent on each repair that has begun, and closes once `on.confirm` has saved that.
// `terms` is those of the quote, if the machine is being replaced.
view RetirementDialog(
  file: MachineFile,
  action: Str,
  terms: ReplacementQuote? = none,
  on.confirm: List<Spent>,
  on.close,
) {
  live begun = file.jobs.filter(job => job.case.version.stage.is_begun)

  fn confirm(spent: List<Spent>) { await on.confirm(spent) }

  <dialog.AlertDialog aria-label="{action}?" on.close={on.close()}>
    // The rows go by position, so typing that was put back later could land on another repair.
    // allow(unchecked-edit): This adds bills, and its call is refused if the requests have changed.
    <form
      class="retiring"
      data-never-store=""
      on.submit={
        await confirm(form)
        await on.close()
      }
    >
      <h2 class="typed">"{action}?"</h2>
      if terms is some(quoted) {
        <Terms terms={quoted}/>
        <p class="alert typed">
          "This puts {quoted.title()} on order, at a net price of {dollars(quoted.net_price())}"
          if file.retired_at is none { ", and retires {file.tag.name}." } else { "." }
          " Nothing is sent to a dealer."
        </p>
      }
      if file.retired_at is none { <p>{consequences(file.jobs)}</p> }
      if not @begun.is_empty() {
        <p>
          "Enter what was spent on each repair that's cut short, even if it's $0. Each is saved as a bill."
        </p>
      }
      for row, job in @begun {
        estimate = job.case.estimate else continue
        <input type="hidden" name="spent[{row}].request_id" value={job.id}/>
        <MoneyField
          label="Spent on “{estimate.work}”, estimated at {dollars(estimate.amount)}, for “{job.trouble}”"
          name="spent[{row}].amount"
        />
      }
      <footer>
        <button type="button" on.click={on.close()}>"Cancel"</button>
        <button class="danger">{action}</button>
      </footer>
    </form>
  </dialog.AlertDialog>
}

fn consequences(open: [Job]) -> Text {
  warning = "Workers will see that it isn't coming back. This can't be undone."
  if open.is_empty() { return warning }
  started = open.count(job => job.case.version.stage.is_begun)
  including: Text = if started == 0 { "" } else { ", including {started} under way" }
  "This closes its {open.size.with_noun("open request", "open requests")}{including}. {warning}"
}
