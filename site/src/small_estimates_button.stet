// The desk's "Up to" button. It sends the estimates that it counted, and is refused if those have
// changed.
import calls
import page
import ../../share/money { Amount, dollars }
import ../../src/jobs { Job }
import ../../src/small_estimates { SmallEstimate }
import ./parts { MoneyField }

// `limit` is none while it isn't a valid amount.
pub view ApproveSmallOnes(with_owner: [Job], edit limit: Amount?) {
  // The page would put back what was typed after a reload or Back, but not under a new key.
  var visit = page.uuid()
  live small = if @limit is some(amount) { qualifying(with_owner, amount) } else { [] }
  live decision = calls.deciding_on(@small)

  fn approve() {
    amount = @limit else return
    await Server.small_estimates.approve_up_to(amount, @decision.seen)
  }

  <div class="row small-ones">
    <MoneyField key={@visit} label="Up to" value={edit @limit}/>
    <button class="primary" disabled={@small.is_empty()} on.click={await approve()}>
      "Approve {@small.size.with_noun("estimate", "estimates")}, {dollars(@small.sum(it => it.amount))}"
    </button>
  </div>
  if @limit is none {
    <small role="status">"Enter an amount from $0 to $1,000,000."</small>
  }
}

fn qualifying(with_owner: [Job], limit: Amount) -> List<SmallEstimate> {
  with_owner
    .filter_map(job => {
      amount = try job.case.estimate?.amount
      if amount > limit { return none }
      SmallEstimate { id: job.id, revision: job.case.version.revision, amount }
    })
    .sorted_by(estimate => estimate.id[..])
}
