// Plays generated years at the shop against the real server, beside a plain model of the brief that
// shares none of its code. Amounts are in fifties, so that costs often equal the value exactly.
import calls { Edit }
import server/scenarios { Checkpoint, checkpoint, wait }
import ../share/money { Amount, Usd }
import ../share/replacing { ReplacementQuote }
import ../share/status { Status }
import ../share/worth { Balance }
import ./account { signed_in }
import ./bills { BillDetails }
import ./firm { Firm, mails_to, requests_in, scene_day }
import ./fleet
import ./machines { Details }
import ./main { play }
import ./records { StillWrong }
import ./repairs
import ./reports { Outlook }

type Fifties = Int where 0 <= it <= 8
type Slot = Int where 0 <= it <= 2
type DollarsADay = Int where 0 <= it <= 2

// These fall on both sides of the day that a bill stops counting.
table Span      | days: Int {
  no_time       | 0
  one_day       | 1
  fifty_days    | 50
  nearly_a_year | 364
  one_year      | 365
}

type Move =
  | estimate(Slot, Fifties)
  | approve(Slot)
  | approve_up_to(Fifties)
  | send_back(Slot)
  | start(Slot)
  | finish(Slot, Fifties)
  | finish_still_wrong(Slot, Fifties)
  | start_and_finish(Slot, Fifties)
  | dismiss(Slot, by_owner: Bool)
  | add_bill(Fifties, age: Span)
  | correct_bill(Slot, Fifties, age: Span)
  | reprice(DollarsADay)
  | retire(spent_on_each: Fifties)
  | quote(Fifties?)
  | replace(spent_on_each: Fifties)
  | pass(Span)

type Moves = List<Move> where it.size <= 30

// ## The model, which counts whole dollars, and days since the scene began

type Progress = unanswered | approved | sent_back | started

data ModelJob {
  id: Text,
  estimate: Int,
  progress: Progress = :unanswered,
  begun_at: Int? = none,          // the estimate that it last started with
  last_answer: Progress? = none,  // the owner's, to any of its estimates
}

data ModelBill { id: Text, dollars: Int, day: Int }

// The mower always has three open requests, since one that ends is replaced.
data Model {
  jobs: List<ModelJob>,
  bills: List<ModelBill> = [],
  daily_loss: Int = 1,
  today: Int,
  quoted_price: Int? = none,
}

fn Model.value(self) -> Int { @daily_loss * max(500 - @today, 0) }

fn Model.billed(self) -> Int {
  @bills.filter(bill => bill.day > @today - 365).sum(bill => bill.dollars)
}

fn ModelJob.answer(edit self, given: Progress) { (@progress, @last_answer) = (given, given) }

fn ModelJob.counts_as(self) -> Int {
  if @progress is :approved { max(@estimate, @begun_at else 0) } else { @begun_at else 0 }
}

fn Model.unbilled(self) -> Int { @jobs.sum(job => job.counts_as()) }

// The part of that which no repair has started with.
fn Model.approved(self) -> Int {
  @jobs.filter(job => job.counts_as() != job.begun_at).sum(job => job.counts_as())
}

fn Model.status(self, slot: Slot) -> Status {
  others = @unbilled() - @jobs[slot].counts_as()
  is_over = @billed() + others + @jobs[slot].estimate > @value()
  match @jobs[slot].progress {
    :unanswered if @jobs[slot].last_answer == :sent_back => :with_owner
    :unanswered => if is_over { :with_owner } else { :within_value }
    :approved => :approved
    :sent_back => :sent_back
    :started => :under_way
  }
}

fn Model.with_owner(self) -> List<Text> {
  [0, 1, 2].filter(slot => @status(slot) is :with_owner).map(slot => copy @jobs[slot].id).sorted()
}

// ## Making each move on both

fn amount(dollars: Int) -> Amount { Usd.units(100 * dollars) }

fn new_job(firm: Firm) -> ModelJob { ModelJob { id: firm.estimated(250), estimate: 250 } }

// The request that a finish has opened takes the place of the finished one.
fn follow_up(firm: Firm, trouble: Str) -> ModelJob {
  opened = firm.file().jobs.filter(job => job.case.status is :needs_estimate)
  expect opened.size == 1 and opened[0].trouble == trouble and opened[0].reporter == "mo"
  firm.estimate(opened[0].id, 250)
  ModelJob { id: opened[0].id, estimate: 250 }
}

fn Model.new(firm: Firm, today: Int) -> Model {
  Model { jobs: List.filled_by(3, _ => new_job(firm)), today }
}

fn Model.play(edit self, edit firm: Firm, move: Move) {
  match move {
    :estimate(slot, fifties) => {
      since = checkpoint()
      firm.estimate(@jobs[slot].id, amount(50 * fifties))
      @jobs[slot] = ModelJob { ..@jobs[slot], estimate: 50 * fifties, progress: :unanswered }
      @compare_mail(since, known: @with_owner().filter(id => id != @jobs[slot].id))
    }
    :approve(slot) => {
      is_allowed = @status(slot) is :with_owner | :sent_back
      expect (firm.approve(@jobs[slot].id) fails _) != is_allowed
      if is_allowed { @jobs[slot].answer(:approved) }
    }
    :approve_up_to(fifties) => {
      small = [0, 1, 2].filter(slot => {
        @status(slot) is :with_owner and @jobs[slot].estimate <= 50 * fifties
      })

      firm.owner.send(
        firm.approving(small.map(slot => copy @jobs[slot].id), up_to: amount(50 * fifties))
      )
      for slot in small { @jobs[slot].answer(:approved) }
    }
    :send_back(slot) => {
      is_allowed = @jobs[slot].progress is :unanswered | :approved
      expect (firm.send_back(@jobs[slot].id) fails _) != is_allowed
      if is_allowed { @jobs[slot].answer(:sent_back) }
    }
    :start(slot) => @start(firm, slot)
    :finish(slot, fifties) => @finish(firm, slot, 50 * fifties)
    :finish_still_wrong(slot, fifties) => @finish(firm, slot, 50 * fifties, still_wrong: "Bent")
    :start_and_finish(slot, fifties) => {
      @start(firm, slot)
      @finish(firm, slot, 50 * fifties)
    }
    :dismiss(slot, by_owner) => {
      dismissal = Server.repairs.dismiss(firm.seen(@jobs[slot].id), "It's fine")
      is_allowed =
        @jobs[slot].begun_at is none and (by_owner or @status(slot) is not :with_owner | :sent_back)
      closer = if by_owner { copy firm.owner } else { copy firm.mechanic }
      expect (closer.send(dismissal) fails _) != is_allowed
      if is_allowed { @jobs[slot] = new_job(firm) }
    }
    :add_bill(fifties, age) => @add_bill(firm, 50 * fifties, @today - age.days)
    :correct_bill(slot, fifties, age) => if not @bills.is_empty() {
      @correct_bill(firm, slot % @bills.size, 50 * fifties, @today - age.days)
    }
    :reprice(daily_loss) => {
      firm.update(Details { ..firm.file().details, price: amount(1461 * daily_loss) })
      @daily_loss = daily_loss
    }
    :retire(fifties) => {
      firm.retire(spent_on_each: amount(50 * fifties))
      @compare_retired(firm, 50 * fifties)
      firm = firm.with_mower("Mower 1")
      self = Model(firm, @today)
    }
    :quote(some(fifties)) => {
      firm.quote(ReplacementQuote { model: "Toro 48", price: amount(50 * fifties), life_years: 1 })
      @quoted_price = 50 * fifties
    }
    :quote(none) => if @quoted_price.take() is not none { firm.remove_quote() }
    :replace(fifties) => if @quoted_price is some(price) {
      firm.replace(spent_on_each: amount(50 * fifties))
      @compare_retired(firm, 50 * fifties)
      expect firm.orders().map(order => order.net_price) == [Usd(amount(price))]
      firm = firm.with_machine(firm.owner.send(firm.arriving()))
      self = Model(firm, @today)
    }
    :pass(span) => {
      wait(24h * span.days, jumps: 4)
      @today += span.days

      // A session doesn't last for a year.
      (firm.owner, firm.mechanic) = (signed_in("owner"), signed_in("mo"))
      firm.worker = signed_in("wes")
    }
  }
}

fn Model.start(edit self, firm: Firm, slot: Slot) {
  (since, known) = (checkpoint(), @with_owner())
  is_allowed = @status(slot) is :within_value | :approved
  expect (firm.start(@jobs[slot].id) fails _) != is_allowed
  if not is_allowed { return }
  @jobs[slot].progress = :started
  @jobs[slot].begun_at = @jobs[slot].estimate
  @compare_mail(since, known: known)
}

fn Model.finish(edit self, firm: Firm, slot: Slot, dollars: Int, still_wrong: StillWrong = "") {
  (job, since, known) = (copy @jobs[slot], checkpoint(), @with_owner())
  finishing = Server.repairs.finish(firm.seen(job.id), amount(dollars), still_wrong: still_wrong)
  expect (firm.mechanic.send(finishing) fails _) != (job.progress is :started)
  if job.progress is not :started { return }
  @bills.push(ModelBill { id: job.id, dollars, day: @today })
  @jobs[slot].begun_at = none
  @compare_mail(since, known: known)
  @jobs[slot] = if still_wrong == "" { new_job(firm) } else { follow_up(firm, still_wrong) }

  costs = @billed() + @unbilled()
  due = [job.estimate, dollars, costs, @value()].map(figure => money.dollars(amount(figure)))
  about_bills = mails_to("owner", since).filter(lines => lines[0].starts_with("A repair of"))
  expect about_bills.map(lines => figures_in(lines))
    == (if dollars > job.estimate and costs > @value() { [due] } else { [] })
}

// The owner gets one list of all that's with them, unless they knew of each already.
fn Model.compare_mail(self, since: Checkpoint, known: [Text] = []) {
  listed = @with_owner()
  lists = mails_to("owner", since).filter(lines => not lines[0].starts_with("A repair of"))
  expect lists.map(lines => requests_in(lines))
    == (if listed.all(id => known.has(id)) { [] } else { [listed] })
}

fn figures_in(lines: [Text]) -> List<Text> {
  words = lines.join(" ").replace(", ", " ").replace(". ", " ")
  words.words().list().filter(word => word.starts_with("$")).map(word => Text(word))
}

fn Model.add_bill(edit self, firm: Firm, dollars: Int, day: Int) {
  firm.add_bill(amount(dollars), "{scene_day(day)}")
  listed = firm.file().bills
  added = listed.first_where(bill => @bills.all(known => known.id != bill.id))
    else panic("the new bill isn't listed")
  @bills.push(ModelBill { id: added.id, dollars, day })
}

fn Model.correct_bill(edit self, firm: Firm, at: Int, dollars: Int, day: Int) {
  listed = firm.file().bills
  saved = listed.first_where(bill => bill.id == @bills[at].id) else panic("a bill has gone")
  details = BillDetails { ..saved.details, amount: amount(dollars), paid_on: scene_day(day) }
  _ = firm.owner.send(
    Server.bills.correct(firm.machine_id, saved.id, Edit.of(saved.details, details))
  )
  @bills[at] = ModelBill { id: saved.id, dollars, day }
}

fn Model.compare_retired(self, firm: Firm, spent_on_each: Int) {
  cut_short = @jobs.count(job => job.begun_at is not none)
  expect firm.balance().costs() == amount(@billed() + cut_short * spent_on_each)
  expect firm.file().bills.size == @bills.size + cut_short
  for job in @jobs { expect firm.case(job.id).status is :retired }
  expect firm.outlook() is :not_coming_back
}

fn Model.compare(self, firm: Firm) {
  file = firm.mechanic.send(Server.fleet.file(firm.machine_id))
  expect file.today == scene_day(@today)
  expect file.balance == Balance {
    value: amount(@value()),
    billed: amount(@billed()),
    begun: amount(@unbilled() - @approved()),
    approved: amount(@approved()),
  }

  expect file.quote?.terms.price == @quoted_price.map(price => amount(price))
  expect file.bills.size == @bills.size and file.jobs.size == 3
  for slot in 0..3 {
    case = file.jobs.first_where(job => job.id == @jobs[slot].id)?.case else panic("it has gone")
    expect case.status == @status(slot)
    expect case.balance.costs() == amount(@billed() + @unbilled() - @jobs[slot].counts_as())
  }

  have_all_started = @jobs.all(job => job.progress is :started)
  expect firm.outlook() == (if have_all_started { Outlook.coming_back } else { Outlook.undecided })
}

// A request that ends is replaced by one with an estimate, and each morning has its own mail.
table may_send_mail(move: Move) -> Bool {
  :estimate(_, _) or :start(_) or :start_and_finish(_, _) => true
  :finish(_, _) or :finish_still_wrong(_, _) => true
  :dismiss(_, _) or :retire(_) or :replace(_) or :pass(_) => true
  _ => false
}

fn play_beside_model(moves: [Move]) {
  play(() => {
    var firm = Firm()
    var model = Model(firm, 0)
    for move in moves + [:start(0), :start(1), :start(2)] {
      since = checkpoint()
      model.play(edit firm, move)
      expect mails_to("owner", since).is_empty() or may_send_mail(move)
      model.compare(firm)
    }
  })
}

test "the server starts just the repairs that the brief allows" (moves: Moves) with scenarios {
  set_time_limit(5m)
  play_beside_model(moves)
}

// Generated moves seldom line up like these, in which each change of the figures decides a start.
test "the server agrees with the model as bills age, are corrected, and a price changes"
    with scenarios {
  set_time_limit(2m)
  play_beside_model([
    :start_and_finish(0, 8), :estimate(0, 2), :pass(:nearly_a_year), :start(0), :pass(:one_day),
    :start(0),
    :estimate(1, 2), :start(1), :reprice(2), :add_bill(2, :nearly_a_year), :start(1),
    :correct_bill(1, 1, :no_time), :send_back(1), :start(1), :estimate(1, 2), :start(1),
    :start(2), :approve(2), :pass(:one_year), :start(2), :retire(3),
  ])
}

test "the server agrees with the model as approvals are given, used, revised and ended"
    with scenarios {
  set_time_limit(2m)
  play_beside_model([
    :start(0), :estimate(1, 8), :approve(1), :estimate(2, 1), :start(2), :estimate(1, 8),
    :approve(1), :dismiss(1, false), :estimate(0, 2), :send_back(0), :approve(0), :estimate(0, 8),
    :send_back(0), :approve(0), :estimate(2, 3), :start(2), :approve(2), :start(0), :finish(0, 1),
    :pass(:one_year), :dismiss(0, false), :dismiss(0, true),
  ])
}

test "the server agrees with the model on what follows a send-back" with scenarios {
  set_time_limit(2m)
  play_beside_model([
    :send_back(0), :estimate(0, 5), :start(0), :estimate(0, 0), :dismiss(0, false), :send_back(0),
    :estimate(0, 1), :approve(0), :estimate(0, 2), :start(0),
    :estimate(0, 1), :send_back(0), :estimate(0, 1), :pass(:one_day), :start(0), :dismiss(0, true),
    :send_back(1), :approve(1), :estimate(1, 1), :send_back(1), :estimate(1, 1), :dismiss(1, true),
  ])
}

test "the server agrees with the model on which estimates are approved together" with scenarios {
  set_time_limit(2m)
  play_beside_model([
    :approve_up_to(8), :start(0), :estimate(1, 6), :estimate(2, 1), :approve_up_to(5),
    :approve_up_to(6), :approve_up_to(6), :estimate(0, 4), :send_back(1), :approve_up_to(8),
    :estimate(1, 0), :estimate(2, 3), :pass(:one_year), :approve_up_to(0), :approve_up_to(3),
  ])
}

test "the server mails just the overruns that the model does" with scenarios {
  set_time_limit(2m)
  play_beside_model([
    :estimate(0, 1), :start_and_finish(0, 2), :estimate(0, 1), :start(0), :estimate(1, 8),
    :approve(1), :finish(0, 2), :start_and_finish(1, 8), :approve(2), :start_and_finish(2, 6),
  ])
}

test "the server mails just the waiting estimates that the model does" with scenarios {
  set_time_limit(2m)
  play_beside_model([
    :estimate(0, 2), :estimate(1, 6), :estimate(2, 8), :start(0), :estimate(0, 3), :start(0),
    :estimate(0, 2), :start(0), :finish(0, 5), :estimate(0, 1), :add_bill(5, :no_time),
    :correct_bill(1, 0, :no_time), :approve(1), :start(1), :finish(1, 0), :reprice(0),
  ])
}

test "the server agrees with the model on the requests that finishes open" with scenarios {
  set_time_limit(2m)
  play_beside_model([
    :finish_still_wrong(0, 1), :start(0), :finish_still_wrong(0, 5), :start(0), :estimate(0, 6),
    :finish_still_wrong(0, 1), :approve(0), :start(0), :finish_still_wrong(0, 8), :retire(0),
  ])
}

test "the server agrees with the model as quotes come and go, and a machine is replaced"
    with scenarios {
  set_time_limit(2m)
  play_beside_model([
    :quote(0), :start(0), :start(1), :start(2), :quote(8), :approve(2), :quote(none),
    :estimate(1, 8), :quote(1), :replace(8), :start_and_finish(0, 1), :quote(2), :start(1),
    :retire(1),
  ])
}
