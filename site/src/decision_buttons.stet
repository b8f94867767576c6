// The owner's buttons. Each sends what was on the screen, and is refused if that has changed.
import calls
import widgets/dialog
import widgets/toasts
import ../../share/money { dollars }
import ../../src/decisions
import ../../src/fleet { MachineFile }
import ../../src/jobs { Job }
import ./parts { ReasonDialog }

pub view VerdictButtons(job: Job) {
  live decision = calls.deciding_on(job.case)
  var is_sending_back = false

  if job.actions.has(:approve) and job.case.quote is some(quote) {
    <button class="primary" on.click={await Server.decisions.approve(@decision.seen)}>
      "Fix it: approve {dollars(quote.amount)}"
    </button>
  }
  if job.actions.has(:send_back) {
    <button on.click={@is_sending_back = true}>"Send it back"</button>
  }
  if @is_sending_back {
    <ReasonDialog
      title="Ask for a new estimate"
      example="Try a used part"
      accept="Send it back to the shop"
      on.give={await Server.decisions.send_back(@decision.seen, value)}
      on.close={@is_sending_back = false}
    />
  }
}

pub view RetireButton(file: MachineFile) {
  live decision = calls.deciding_on(file.retirement)

  fn retire() {
    name = copy file.tag.name
    if await dialog.confirm(
      "Retire {name}?",
      detail: consequences(file.jobs),
      accept: "Retire {name}",
      is_destructive: true,
    ) {
      await Server.decisions.retire(@decision.seen)
      toasts.show("{name} is retired.")
    }
  }

  if file.may_change {
    <button class="danger" on.click={await retire()}>"Retire it"</button>
  }
}

fn consequences(open: [Job]) -> Text {
  warning = "Workers will see that it isn't coming back. This can't be undone."
  if open.is_empty() { return warning }
  started = open.count(job => job.case.version.stage.is_begun)
  including: Text = if started == 0 { "" } else { ", including {started} under way" }
  "This closes its {open.size.with_noun("open request", "open requests")}{including}. {warning}"
}
