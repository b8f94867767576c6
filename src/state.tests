// These tests break each rule in rules.stet on purpose. The mutations never do, so nothing else
// would notice if a rule were weakened or removed.
import ../share/money { Usd }
import ../share/replacing { ReplacementQuote, toro }
import ../share/worth { day, Purchase }
import ./records { Verdict }

const today = day("2027-03-01")

// A mower that's worth $500 today, and Ann's request for it, which is "job".
pub fn shop_with(stage: Stage = :reported) -> State {
  var db = State {}
  db.machines.insert("mower", Machine { name: "Mower 1", kind: :mower, model: "" })
  purchase = Purchase { price: 1461, bought_on: day("2024-07-13"), life_years: 4 }
  db.ledgers.insert("mower", in_books(Ledger { purchase }))
  db.requests.insert("job", request_by("ann", stage))
  db
}

fn State.add_blower(edit self) {
  @machines.insert("blower", Machine { name: "Blower 1", kind: :blower, model: "" })
  purchase = Purchase { price: 300, bought_on: today, life_years: 3 }
  @ledgers.insert("blower", in_books(Ledger { purchase }))
}

fn request_by(reporter_id: Str, stage: Stage = :reported) -> Request {
  reported_at = today.start_of_day()
  Request {
    machine_id: "mower",
    reporter_id,
    reported_at,
    trouble: "Stalls",
    is_down: false,
    stage,
  }
}

fn State.set_stage(edit self, id: Str, stage: Stage) {
  _ = @requests.update(id, request => { request.stage = stage })
}

// Returns the name of the rule that this edit would break, or "" if it's allowed.
fn State.broken_rule(self, role: Role, user_id: Str = "ann", make_edit: fn(edit State)) -> Text {
  var after = copy self, tx = saved_state.fake_tx(user_id, today.start_of_day(), role.rank())
  make_edit(edit after)
  saved_state.run_rules(self, after, edit tx)
  if tx.broken_rule is some(rule) { "{rule.text()}" } else { "" }
}

test "only staff can set someone else's name" {
  expect shop_with().broken_rule(:worker, db => db.names.put("ann", "Ann")) == ""
  expect shop_with().broken_rule(:mechanic, db => db.names.put("bo", "Bo")) == ""
  expect shop_with().broken_rule(:worker, db => db.names.put("bo", "Bo")).contains("name")
}

test "a new or changed name is no other account's" {
  rule = "a new or changed name is no other account's"
  var named = shop_with()
  for (id, name) in [("ann", "Ann"), ("twin", "Ann"), ("boss", "Owner")] {
    named.names.put(id, name)
  }

  expect named.broken_rule(:worker, db => db.names.put("ann", "Ann")) == ""
  expect named.broken_rule(:worker, db => db.names.put("ann", "Annie")) == ""
  expect named.broken_rule(:owner, db => db.names.put("ann", " OWNER ")) == rule
  expect named.broken_rule(:owner, db => db.names.put("new", "owner")) == rule
  expect named.broken_rule(:worker, "new", db => db.names.put("new", "Owner")) == rule
  expect named.broken_rule(:owner, "new", db => db.names.put("new", "Owner")) == ""
}

test "only the owner changes a machine or its price" {
  renamed = Machine { name: "Mower 2", kind: :mower, model: "" }
  dearer = in_books(Ledger { purchase: Purchase { price: 9000, bought_on: today, life_years: 4 } })
  role = each(Role.mechanic, Role.owner)
  rule = if role is :owner { "" } else { "only the owner changes a machine or its price" }
  expect shop_with().broken_rule(role, db => db.machines.put("mower", renamed)) == rule
  expect shop_with().broken_rule(role, db => db.ledgers.put("mower", dearer)) == rule
}

test "people report in their own name, and a worker can only withdraw" {
  rule = "people report in their own name, and a worker can only withdraw"
  expect shop_with().broken_rule(:worker, db => db.requests.put("new", request_by("ann"))) == ""
  expect shop_with().broken_rule(:owner, db => db.requests.put("new", request_by("bo"))) == rule
  expect shop_with().broken_rule(:worker, db => db.set_stage("job", :withdrawn)) == ""
  expect shop_with().broken_rule(:worker, "bo", db => db.set_stage("job", :withdrawn)) == rule
  expect shop_with().broken_rule(:worker, db => db.set_stage("job", :dismissed)) == rule
}

test "a request only moves through its stages in order" {
  rule = "a request only moves through its stages in order"
  reworded = Request { ..request_by("ann"), trouble: "Smokes" }
  expect shop_with().broken_rule(:owner, db => db.set_stage("job", :finished)) == rule
  expect shop_with().broken_rule(:owner, db => db.requests.put("job", reworded)) == rule
  expect shop_with().broken_rule(:owner, db => db.requests.remove("job")) == rule
  expect shop_with().broken_rule(:owner, db => db.requests.put("new", request_by("ann", :finished)))
    == rule

  ended = shop_with(each(Stage.finished, Stage.withdrawn, Stage.dismissed, Stage.retired))
  expect ended.broken_rule(:owner, db => db.set_stage("job", :reported)) == rule
}

fn State.set_estimate(edit self, amount: Amount, verdict: Verdict = :not_given, id: Str = "job") {
  @estimates.put(id, in_books(Estimate { revision: 1, amount, work: "New belt", verdict }))
}

test "only staff change an estimate, and never under a started repair" {
  rule = "only staff change an estimate, and never under a started repair"
  expect shop_with(:estimated).broken_rule(:mechanic, db => db.set_estimate(80)) == ""
  expect shop_with(:estimated).broken_rule(:worker, db => db.set_estimate(80)) == rule
  started = shop_with(each(Stage.under_way, Stage.finished))
  expect started.broken_rule(:owner, db => db.set_estimate(80)) == rule
}

fn shop_with_estimate(amount: Amount, verdict: Verdict = :not_given) -> State {
  var db = shop_with(:estimated)
  db.set_estimate(amount, verdict)
  db
}

test "only the owner approves, and only the estimate as it stands" {
  rule = "only the owner approves, and only the estimate as it stands"
  (with_owner, approved) = (shop_with_estimate(600), shop_with_estimate(600, :approved))
  expect with_owner.broken_rule(:owner, db => db.set_estimate(600, :approved)) == ""
  expect with_owner.broken_rule(:mechanic, db => db.set_estimate(600, :approved)) == rule
  expect with_owner.broken_rule(:owner, db => db.set_estimate(700, :approved)) == rule
  expect approved.broken_rule(:owner, db => db.set_estimate(700, :approved)) == rule
  expect approved.broken_rule(:mechanic, db => db.set_estimate(700)) == ""
}

test "a send-back holds from when it's given until an approval" {
  rule = "a send-back holds from when it's given until an approval"
  held = shop_with_estimate(300, each(Verdict.sent_back("No"), Verdict.resubmitted))
  expect held.broken_rule(each(Role.mechanic, Role.owner), db => db.set_estimate(20)) == rule
  expect held.broken_rule(:owner, db => db.estimates.remove("job")) == rule
  expect held.broken_rule(:mechanic, db => db.set_estimate(20, :resubmitted)) == ""
  expect held.broken_rule(:owner, db => db.set_estimate(300, :approved)) == ""
  expect held.broken_rule(:mechanic, db => db.set_estimate(300, :approved)).contains("approves")
  expect held.broken_rule(:mechanic, db => db.set_stage("job", :dismissed)).contains("closes")
  expect held.rule_against_start().contains("starts only with approval")

  free = shop_with_estimate(300, each(Verdict.not_given, Verdict.approved))
  expect free.broken_rule(:mechanic, db => db.set_estimate(20, :resubmitted)) == rule
}

fn books() -> Reader { private_rows.read_as(shop) }

fn State.edit_ledger(edit self, machine_id: Str = "mower", make_edit: fn(edit Ledger)) {
  var ledger = @ledger(books(), machine_id)
  make_edit(edit ledger)
  @ledgers.put(machine_id, in_books(ledger))
}

fn State.add_bill(edit self, id: Str, amount: Amount, paid_on: Date = today) {
  @edit_ledger(ledger => {
    ledger.bills[id] = Bill { amount, paid_on, work: "New belt" }
  })
}

// Starts a repair with none of the mutation's checks.
fn State.start(edit self, id: Str) {
  estimate = @estimate(books(), id) else panic("it has no estimate")
  @move_request(books(), id, :under_way, ledger => ledger.start_repair(id, estimate.amount))
}

fn State.rule_against_start(self) -> Text { @broken_rule(:owner, db => db.start("job")) }

test "a repair that outweighs the value starts only with approval" {
  rule = "a repair that outweighs the value starts only with approval"
  expect shop_with_estimate(500).rule_against_start() == ""
  expect shop_with_estimate(500.01).rule_against_start() == rule
  expect shop_with_estimate(500.01, :approved).rule_against_start() == ""
  expect shop_with_estimate(1, :sent_back("No")).rule_against_start() == rule
  expect shop_with(:estimated).broken_rule(:owner, db => db.set_stage("job", :under_way)) == rule

  var billed = shop_with_estimate(300)
  billed.add_bill("a year ago", 201, day("2026-03-01"))
  expect billed.rule_against_start() == ""
  billed.add_bill("a day less", 201, day("2026-03-02"))
  expect billed.rule_against_start() == rule
}

test "only the owner closes a request that needs their approval" {
  role = each(Role.mechanic, Role.owner)
  rule = if role is :owner {
    ""
  } else {
    "only the owner closes a request that needs their approval"
  }

  for with_owner in [shop_with_estimate(500.01), shop_with_estimate(1, :sent_back("No"))] {
    expect with_owner.broken_rule(role, db => db.set_stage("job", :dismissed)) == rule
  }

  for cleared in [shop_with(), shop_with_estimate(500), shop_with_estimate(900, :approved)] {
    expect cleared.broken_rule(role, db => db.set_stage("job", :dismissed)) == ""
  }
}

test "a stopped repair is weighed at its new estimate when it restarts" {
  var stopped = shop_with_estimate(300)
  stopped.start("job")
  stopped.set_stage("job", :stopped)
  stopped.set_estimate(500)
  expect stopped.rule_against_start() == ""
  stopped.set_estimate(500.01)
  expect stopped.rule_against_start().contains("starts only with approval")
}

test "a start is weighed with each other approved repair, and with a stopped one only once" {
  rule = "a repair that outweighs the value starts only with approval"
  var db = shop_with_estimate(200)
  db.requests.insert("other", request_by("ann", :estimated))
  started_at = each(0, 100, 300)
  if started_at > 0 {
    db.set_estimate(Usd.units(100 * started_at), id: "other")
    db.start("other")
    db.set_stage("other", :stopped)
  }

  db.set_estimate(300, :approved, id: "other")
  expect db.rule_against_start() == ""
  db.set_estimate(300.01, :approved, id: "other")
  expect db.rule_against_start() == rule
  db.set_estimate(900, each(Verdict.not_given, Verdict.sent_back("No")), id: "other")
  expect db.rule_against_start() == ""
}

test "repairs that start together are weighed together" {
  var two_jobs = shop_with_estimate(300)
  two_jobs.requests.insert("other", request_by("ann", :estimated))
  two_jobs.set_estimate(300, id: "other")
  broken = two_jobs.broken_rule(:mechanic, db => {
    db.start("job")
    db.start("other")
  })

  expect broken == "repairs that start together are weighed together"

  // Each of these has room beside an approved $200, but both don't.
  var three_jobs = copy two_jobs
  three_jobs.set_estimate(200, id: "other")
  three_jobs.requests.insert("third", request_by("ann", :estimated))
  three_jobs.set_estimate(200, :approved, id: "third")
  broken_beside_approval = three_jobs.broken_rule(:mechanic, db => {
    db.start("job")
    db.start("other")
  })

  expect broken_beside_approval == broken

  two_jobs.start("other")
  expect two_jobs.rule_against_start().contains("starts only with approval")
}

fn shop_with_repair_started() -> State {
  var db = shop_with_estimate(80)
  db.add_bill("earlier", 200)
  db.start("job")
  db
}

test "a repair is counted from its start until it's billed or retired" {
  rule = "a repair is counted from its start until it's billed or retired"
  var begun = shop_with_repair_started()
  begun.set_stage("job", each(Stage.under_way, Stage.stopped))
  expect begun.broken_rule(:owner, db => db.edit_ledger(ledger => ledger.begun.clear())) == rule
  expect begun.broken_rule(:owner, db => db.edit_ledger(ledger => ledger.start_repair("job", 79)))
    == rule
  expect shop_with_estimate(1).broken_rule(:owner, db => db.set_stage("job", :under_way)) == rule
}

test "a repair that has started is never again taken for one that hasn't" {
  var begun = shop_with_repair_started()
  expect begun.broken_rule(:mechanic, db => db.set_stage("job", :stopped)) == ""
  begun.set_stage("job", each(Stage.under_way, Stage.stopped))
  for stage in [Stage.reported, :estimated, :withdrawn, :dismissed] {
    expect begun.broken_rule(:owner, db => db.set_stage("job", stage))
      == "a request only moves through its stages in order"
  }
}

test "a ledger counts just the repairs that have begun" {
  (rule, started) = ("a ledger counts just the repairs that have begun", shop_with_repair_started())
  billed_and_counted = started.broken_rule(:owner, db => {
    db.set_stage("job", :finished)
    db.add_bill("job", 80)
  })

  expect billed_and_counted == rule
  expect started.broken_rule(:owner, db => db.edit_ledger(ledger => ledger.start_repair("none", 1)))
    == rule
}

fn State.finish(edit self, bill: Bill?) {
  @move_request(books(), "job", :finished, ledger => {
    _ = ledger.begun.swap_remove("job")
    if bill is some(given) { ledger.bills["job"] = given }
  })
}

const fair_bill = Bill { amount: 95, paid_on: today, work: "New belt" }

test "a repair is finished with that day's bill for its work" {
  (started, role) = (shop_with_repair_started(), each(Role.mechanic, Role.owner))
  expect started.broken_rule(role, db => db.finish(fair_bill)) == ""

  wrong_bills: List<Bill?> = [
    none,
    Bill { ..fair_bill, paid_on: day("2027-02-28") },
    Bill { ..fair_bill, paid_on: day("2027-03-02") },
    Bill { ..fair_bill, work: "New deck" },
  ]

  for bill in wrong_bills {
    expect started.broken_rule(role, db => db.finish(bill))
      == "a repair is finished with that day's bill for its work"
  }
}

const fair_notice = Notice {
  machine_name: "Mower 1",
  estimate: 80,
  cost: 95,
  costs: 595,
  value: 500,
}

fn State.rule_against_finish(self, cost: Amount, notice: Notice?) -> Text {
  @broken_rule(:mechanic, db => {
    db.finish(Bill { ..fair_bill, amount: cost })
    if notice is some(given) { db.notices.put("job", in_books(given)) }
  })
}

test "a finish above both the estimate and the value leaves a notice of its figures" {
  rule = "a finish above both the estimate and the value leaves a notice of its figures"
  var started = shop_with_repair_started()
  expect started.rule_against_finish(300, none) == ""
  expect started.rule_against_finish(300.01, none) == rule
  expect started.rule_against_finish(95, Notice { ..fair_notice, costs: 295 }) == rule

  started.requests.insert("other", request_by("ann", :estimated))
  started.set_estimate(300, :approved, id: "other")
  expect started.rule_against_finish(80, none) == ""
  expect started.rule_against_finish(95, fair_notice) == ""
  wrong_notices: List<Notice?> = [
    none,
    Notice { ..fair_notice, estimate: 81 },
    Notice { ..fair_notice, cost: 94 },
    Notice { ..fair_notice, costs: 295 },
    Notice { ..fair_notice, costs: 596, value: 501 },
  ]

  for notice in wrong_notices { expect started.rule_against_finish(95, notice) == rule }
}

test "a notice never changes" {
  var noticed = shop_with(:finished)
  noticed.notices.insert("job", in_books(fair_notice))
  milder = in_books(Notice { ..fair_notice, cost: 81 })
  expect noticed.broken_rule(:owner, db => db.notices.put("job", milder))
    == "a notice never changes"
  expect noticed.broken_rule(:owner, db => db.notices.remove("job")) == "a notice never changes"
}

test "only the owner changes a bill, or adds one by hand" {
  (rule, started) =
    ("only the owner changes a bill, or adds one by hand", shop_with_repair_started())
  expect started.broken_rule(:mechanic, db => db.add_bill(each("job", "earlier"), 1)) == rule
  expect started.broken_rule(:mechanic, db => db.edit_ledger(ledger => ledger.bills.clear()))
    == rule
  expect started.broken_rule(:mechanic, db => db.add_bill("earlier", 200, day("2025-01-01")))
    == rule
  expect started.broken_rule(:owner, db => db.add_bill("earlier", 1)) == ""
}

test "not even the owner removes a bill" {
  broken = shop_with_repair_started()
    .broken_rule(:owner, db => { db.edit_ledger(ledger => ledger.bills.clear()) })

  expect broken == "a bill is never removed"
}

test "finishing a repair doesn't let a mechanic replace a bill, or bill another machine" {
  rule = "only the owner changes a bill, or adds one by hand"
  var started = shop_with_repair_started()
  started.add_blower()
  billed_twice = started.broken_rule(:mechanic, db => {
    db.finish(fair_bill)
    db.edit_ledger("blower", ledger => { ledger.bills["job"] = fair_bill })
  })

  expect billed_twice == rule
  started.add_bill("job", 400)
  expect started.broken_rule(:mechanic, db => db.finish(fair_bill)) == rule
}

fn State.set_retired(edit self, retired_at: Moment?) {
  _ = @machines.update("mower", machine => { machine.retired_at = retired_at })
}

test "a retired machine has no open requests, and stays retired" {
  rule = "a retired machine has no open requests"
  expect shop_with().broken_rule(:owner, db => db.set_retired(Moment.epoch())) == rule
  expect shop_with(:finished).broken_rule(:owner, db => db.set_retired(Moment.epoch())) == ""

  var retired = shop_with(:retired)
  retired.set_retired(Moment.epoch())
  expect retired.broken_rule(:worker, db => db.requests.put("new", request_by("ann"))) == rule
  expect retired.broken_rule(:owner, db => db.set_retired(none))
    == "a machine is never removed, or changed once it's retired"
}

test "a repair that's cut short is retired with that day's bill for its work" {
  rule = "a repair that's cut short is retired with that day's bill for its work"
  var begun = shop_with_repair_started()
  begun.set_stage("job", each(Stage.under_way, Stage.stopped))
  expect begun.rule_against_cutting_short(fair_bill) == ""
  expect begun.rule_against_cutting_short(fair_bill, notice: fair_notice) == rule
  wrong_bills: List<Bill?> = [
    none,
    Bill { ..fair_bill, paid_on: day("2027-02-28") },
    Bill { ..fair_bill, work: "New deck" },
  ]

  for bill in wrong_bills { expect begun.rule_against_cutting_short(bill) == rule }
}

fn State.rule_against_cutting_short(self, bill: Bill?, notice: Notice? = none) -> Text {
  @broken_rule(:owner, db => {
    db.finish(bill)
    db.set_stage("job", :retired)
    db.set_retired(Moment.epoch())
    if notice is some(given) { db.notices.put("job", in_books(given)) }
  })
}

test "a request is retired only along with its own machine" {
  rule = "a request is retired only along with its own machine"
  for role in [Role.mechanic, :owner] {
    expect shop_with().broken_rule(role, db => db.set_stage("job", :retired)) == rule
  }

  var two_machines = shop_with()
  two_machines.add_blower()
  two_machines.requests.insert("other", Request { ..request_by("ann"), machine_id: "blower" })
  others_stage = each(Stage.reported, Stage.retired, Stage.dismissed)
  broken = two_machines.broken_rule(:owner, db => {
    db.set_retired(Moment.epoch())
    db.set_stage("job", :retired)
    db.set_stage("other", others_stage)
  })

  expect broken == (if others_stage is :reported { "" } else { rule })
}

fn State.set_quote(edit self, price: Amount = 2400) {
  terms = ReplacementQuote { ..toro, price }
  @quotes.put("mower", in_books(SavedQuote { revision: "at {price}", terms }))
}

test "only staff change a quote" {
  expect shop_with().broken_rule(:mechanic, db => db.set_quote()) == ""
  expect shop_with().broken_rule(:worker, db => db.set_quote()) == "only staff change a quote"
}

fn shop_with_retired_mower() -> State {
  var db = shop_with(:retired)
  db.set_retired(Moment.epoch())
  db.set_quote()
  db
}

fn State.order(edit self, order_id: Str = "first", ordered_on: Date = today) {
  @replacements.put("mower", Replacement { order_id, ordered_on })
}

fn shop_with_order() -> State {
  var db = shop_with_retired_mower()
  db.order()
  db
}

test "a quote doesn't change as it's ordered, or afterward" {
  rule = "a quote doesn't change as it's ordered, or afterward"
  expect shop_with_retired_mower().broken_rule(:owner, db => db.set_quote(2900)) == ""
  expect shop_with_order().broken_rule(:owner, db => db.set_quote(2900)) == rule
  expect shop_with_order().broken_rule(:owner, db => db.quotes.remove("mower")) == rule
  dearer_order = shop_with_retired_mower().broken_rule(:owner, db => {
    db.set_quote(2900)
    db.order()
  })

  expect dearer_order == rule
}

test "only the owner places an order or ends one" {
  role = each(Role.mechanic, Role.owner)
  rule = if role is :owner { "" } else { "only the owner places an order or ends one" }
  expect shop_with_retired_mower().broken_rule(role, db => db.order()) == rule
  expect shop_with_order().broken_rule(role, db => db.replacements.remove("mower")) == rule
}

test "a machine has one replacement at most, once it's retired and has a quote" {
  rule = "a machine has one replacement at most, once it's retired and has a quote"
  var in_service = shop_with(), unquoted = shop_with_retired_mower()
  in_service.set_quote()
  unquoted.quotes.remove("mower")
  for wrong in [in_service, unquoted, shop_with_order()] {
    expect wrong.broken_rule(:owner, db => db.order("second")) == rule
  }

  expect shop_with_retired_mower()
      .broken_rule(:owner, db => db.order(ordered_on: day("2027-02-28")))
    == rule
}

fn State.arrive(edit self, new_machine_id: Str = "blower") {
  _ = @replacements.update("mower", order => { order.new_machine_id = Text(new_machine_id) })
}

test "an arrival ends an order, and is final" {
  rule = "a machine has one replacement at most, once it's retired and has a quote"
  var arrived = shop_with_order()
  arrived.add_blower()
  arrived.arrive()
  expect arrived.broken_rule(:owner, db => db.replacements.remove("mower")) == rule
  expect arrived.broken_rule(:owner, db => db.order()) == rule
  expect arrived.broken_rule(:owner, db => db.arrive("another")) == rule
  never_on_order = shop_with_retired_mower().broken_rule(:owner, db => {
    db.order()
    db.add_blower()
    db.arrive()
  })

  expect never_on_order == rule
}

test "a replacement arrives as a new machine, with no bills or requests" {
  rule = "a replacement arrives as a new machine, with no bills or requests"
  var ordered = shop_with_order()
  comes_with = each("nothing", "a bill", "a request")
  broken = ordered.broken_rule(:owner, db => {
    db.add_blower()
    db.arrive()
    if comes_with == "a bill" {
      db.edit_ledger("blower", ledger => { ledger.bills["old"] = fair_bill })
    }

    if comes_with == "a request" {
      db.requests.insert("new", Request { ..request_by("ann"), machine_id: "blower" })
    }
  })

  expect broken == (if comes_with == "nothing" { "" } else { rule })
  expect ordered.broken_rule(:owner, db => db.arrive("missing")) == rule
  ordered.add_blower()
  expect ordered.broken_rule(:owner, db => db.arrive()) == rule
}

const ann_as_owner = Author { name: "Ann", rank: Role.owner.rank() }

fn State.put_line(edit self, position: Int, author: Author?, request_id: Text? = none) {
  event = Event { at: Moment.epoch(), user_id: "ann", request_id, deed: "did it", author }
  @history.put(("mower", position), in_books(event))
}

// Its line is from before they had authors.
fn shop_with_line() -> State {
  var db = shop_with()
  db.names.put("ann", "Ann")
  db.put_line(0, none)
  db
}

test "history is only added to" {
  (rule, with_line) = ("history is only added to", shop_with_line())
  expect with_line.broken_rule(:owner, db => db.put_line(1, ann_as_owner)) == ""
  expect with_line.broken_rule(:owner, db => db.put_line(0, ann_as_owner)) == rule
  expect with_line.broken_rule(:owner, db => db.history.remove(("mower", 0))) == rule
}

test "a change to a request's bill adds a line to that request's history" {
  rule = "a change to a request's bill adds a line to that request's history"
  var billed = shop_with_line()
  billed.set_stage("job", each(Stage.finished, Stage.retired))
  for id in ["job", "by hand"] { billed.add_bill(id, 100) }
  expect billed.broken_rule(:owner, db => db.add_bill("by hand", 400)) == ""
  expect billed.broken_rule(:owner, db => db.add_bill("job", 400)) == rule
  expect billed.broken_rule(:owner, db => db.add_bill("job", 100, day("2027-01-01"))) == rule

  lines_for: List<Text?> = [none, "other", "job"]
  for request_id in lines_for {
    broken = billed.broken_rule(:owner, db => {
      db.add_bill("job", 400)
      db.put_line(1, ann_as_owner, request_id: request_id)
    })

    expect broken == (if request_id == "job" { "" } else { rule })
  }
}

test "a new line has its author's name and role" {
  rule = "a new line has its author's name and role"
  expect shop_with_line().broken_rule(:mechanic, db => db.put_line(1, ann_as_owner)) == rule
  wrong_authors: List<Author?> = [none, Author { ..ann_as_owner, name: "Bo" }]
  for author in wrong_authors {
    expect shop_with_line().broken_rule(:owner, db => db.put_line(1, author)) == rule
  }
}

test "the names on older lines are set aside just once" {
  rule = "the names on older lines are set aside just once"
  var shop_now = shop_with_line()
  expect shop_now.broken_rule(:worker, "", db => db.old_names.put("ann", "Ann")) == ""
  shop_now.old_names.put("ann", "Ann")
  expect shop_now.broken_rule(:worker, "", db => db.old_names.put(each("ann", "bo"), "Bo")) == rule
  expect shop_now.broken_rule(:owner, db => db.old_names.remove("ann")) == rule
}

test "only the server sets the offset from UTC, within the range of time zones" {
  rule = "only the server sets the offset from UTC, within the range of time zones"
  for role in Role.all {
    expect shop_with().broken_rule(role, db => { db.utc_offset = -1h }) == rule
  }

  for offset in [-12h, 5h + 45m, 14h] {
    expect shop_with().broken_rule(:worker, user_id: "", db => { db.utc_offset = offset }) == ""
  }

  for offset in [-12h - 1s, 14h + 1s, 24h * 365] {
    expect shop_with().broken_rule(:worker, user_id: "", db => { db.utc_offset = offset }) == rule
  }
}
