// Plays generated weeks at the shop against the real server, beside a plain model of the brief that
// shares none of its code. Amounts are in fifties, so that costs often equal the value exactly.
import server/scenarios { wait }
import ./firm { Firm }
import ./main { play }

type Fifties = Int where 0 <= it <= 8
type Slot = Int where 0 <= it <= 2
type Move = estimate(Fifties) | approve | start | finish(Fifties) | next_day
type Moves = List<(Slot, Move)> where it.size <= 25

data ModelJob { id: Text, estimate: Int, is_approved: Bool = false, is_started: Bool = false }
data Model { jobs: List<ModelJob>, value: Int = 500, billed: Int = 0 }

fn Model.needs_owner(self, job: ModelJob) -> Bool {
  started = @jobs.filter(other => other.is_started).sum(other => other.estimate)
  not job.is_started and not job.is_approved and @billed + started + job.estimate > @value
}

fn amount(dollars: Int) -> Amount { Usd.units(100 * dollars) }

fn Model.play(edit self, firm: Firm, slot: Slot, move: Move) {
  job = copy @jobs[slot]
  match move {
    :estimate(fifties) => {
      firm.estimate(job.id, amount(50 * fifties))
      @jobs[slot] = ModelJob { id: job.id, estimate: 50 * fifties }
    }
    :approve => {
      expect (firm.approve(job.id) fails _) != @needs_owner(job)
      if @needs_owner(job) { @jobs[slot].is_approved = true }
    }
    :start => {
      expect (firm.start(job.id) fails _) == (job.is_started or @needs_owner(job))
      if not @needs_owner(job) { @jobs[slot].is_started = true }
    }
    :finish(fifties) => {
      expect (firm.finish(job.id, amount(50 * fifties)) fails _) != job.is_started
      if not job.is_started { return }
      @billed += 50 * fifties
      @jobs[slot] = new_job(firm)
    }
    :next_day => {
      wait(24h)
      @value -= 1
    }
  }
}

fn new_job(firm: Firm) -> ModelJob { ModelJob { id: firm.estimated(250), estimate: 250 } }

test "the server starts just the repairs that the brief allows" (moves: Moves) with scenarios {
  set_time_limit(5m)
  play(() => {
    firm = Firm()
    var model = Model { jobs: List.filled_by(3, _ => new_job(firm)) }
    for (slot, move) in moves { model.play(firm, slot, move) }
    for slot in 0..3 { model.play(firm, slot, :start) }
    expect firm.case(model.jobs[0].id).balance.billed == amount(model.billed)
  })
}
