// The owner's buttons for one estimate. Each sends what was on the screen, and is refused if that
// has changed.
import calls
import ../../share/money { dollars }
import ../../src/jobs { Job }
import ../../src/verdicts
import ./parts { ReasonDialog }

pub view VerdictButtons(job: Job) {
  live decision = calls.deciding_on(job.case)
  var is_sending_back = false

  if job.actions.has(:approve) and job.case.estimate is some(estimate) {
    <button class="primary" on.click={await Server.verdicts.approve(@decision.seen)}>
      "Fix it: approve {dollars(estimate.amount)}"
    </button>
  }
  if job.actions.has(:send_back) {
    <button on.click={@is_sending_back = true}>"Send it back"</button>
  }
  if @is_sending_back {
    <ReasonDialog
      title="Ask for a new estimate"
      example="Try a used part"
      accept="Send it back to the shop"
      on.give={await Server.verdicts.send_back(@decision.seen, value)}
      on.close={@is_sending_back = false}
    />
  }
}
