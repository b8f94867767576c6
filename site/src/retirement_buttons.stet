// The owner's buttons for retiring or replacing a machine. Each sends what was on the screen, and
// is refused if that has changed.
import calls
import widgets/dialog
import widgets/toasts
import ../../share/money { dollars }
import ../../share/replacing { ReplacementQuote }
import ../../src/fleet { MachineFile }
import ../../src/jobs { Job }
import ../../src/orders { Proposal }
import ../../src/quotes { ShownQuote }
import ../../src/retirements { Spent }
import ./parts { MoneyField }
import ./quote_card { Terms }

pub view RetireOrReplace(file: MachineFile) {
  <RetireButton file={file}/>
  if file.may_order and file.quote is some(quote) { <ReplaceButton file={file} quote={quote}/> }
}

view RetireButton(file: MachineFile) {
  live decision = calls.deciding_on(file.retirement)
  var is_asking = false

  if not file.may_change { return }
  <button class="danger" on.click={@is_asking = true}>"Retire it"</button>
  if @is_asking {
    <RetirementDialog
      file={file}
      action="Retire {file.tag.name}"
      on.confirm={
        await Server.retirements.retire(@decision.seen, value)
        toasts.show("{file.tag.name} is retired.")
      }
      on.close={@is_asking = false}
    />
  }
}

view ReplaceButton(file: MachineFile, quote: ShownQuote) {
  live decision = calls.deciding_on(Proposal { retirement: file.retirement, quote })
  var is_asking = false

  <button on.click={@is_asking = true}>"Replace it"</button>
  if @is_asking {
    <RetirementDialog
      file={file}
      action="Replace {file.tag.name}"
      terms={quote.terms}
      on.confirm={
        await Server.orders.place(@decision.seen, value)
        toasts.show("A replacement for {file.tag.name} is on order.", kind: :success)
      }
      on.close={@is_asking = false}
    />
  }
}

// Asks what was spent on each repair that has begun, and closes once `on.confirm` has saved that.
// `terms` is those of the quote, if the machine is being replaced.
view RetirementDialog(
  file: MachineFile,
  action: Str,
  terms: ReplacementQuote? = none,
  on.confirm: List<Spent>,
  on.close,
) {
  live begun = file.jobs.filter(job => job.case.version.stage.is_begun)

  fn confirm(spent: List<Spent>) { await on.confirm(spent) }

  <dialog.AlertDialog aria-label="{action}?" on.close={on.close()}>
    // The rows go by position, so typing that was put back later could land on another repair.
    // allow(unchecked-edit): This adds bills, and its call is refused if the requests have changed.
    <form
      class="retiring"
      data-never-store=""
      on.submit={
        await confirm(form)
        await on.close()
      }
    >
      <h2 class="typed">"{action}?"</h2>
      if terms is some(quoted) {
        <Terms terms={quoted}/>
        <p class="alert typed">
          "This puts {quoted.title()} on order, at a net price of {dollars(quoted.net_price())}"
          if file.retired_at is none { ", and retires {file.tag.name}." } else { "." }
          " Nothing is sent to a dealer."
        </p>
      }
      if file.retired_at is none { <p>{consequences(file.jobs)}</p> }
      if not @begun.is_empty() {
        <p>
          "Enter what was spent on each repair that's cut short, even if it's $0. Each is saved as a bill."
        </p>
      }
      for row, job in @begun {
        estimate = job.case.estimate else continue
        <input type="hidden" name="spent[{row}].request_id" value={job.id}/>
        <MoneyField
          label="Spent on “{estimate.work}”, estimated at {dollars(estimate.amount)}, for “{job.trouble}”"
          name="spent[{row}].amount"
        />
      }
      <footer>
        <button type="button" on.click={on.close()}>"Cancel"</button>
        <button class="danger">{action}</button>
      </footer>
    </form>
  </dialog.AlertDialog>
}

fn consequences(open: [Job]) -> Text {
  warning = "Workers will see that it isn't coming back. This can't be undone."
  if open.is_empty() { return warning }
  started = open.count(job => job.case.version.stage.is_begun)
  including: Text = if started == 0 { "" } else { ", including {started} under way" }
  "This closes its {open.size.with_noun("open request", "open requests")}{including}. {warning}"
}
