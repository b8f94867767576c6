import calls { Edit, ExportCall, Seen }
import server/access_test { Customer }
import server/scenarios { Reply, TestClient, anonymous }
import server/two_worlds
import ../share/money { Amount }
import ../share/replacing { ReplacementQuote, toro }
import ../share/worth { day }
import ./account { joined, signed_in }
import ./bills { BillDetails }
import ./firm { Firm, mower_details }
import ./jobs { Case }
import ./machines { Details }
import ./main { play }
import ./orders { Proposal }
import ./people { invited }
import ./quotes { ShownQuote }
import ./repairs
import ./reports
import ./retirements { Retirement }
import ./small_estimates
import ./verdicts

// This fails if a user can see or change what's another's, or use what's only for staff. It finds
// each export by itself. What's meant for everyone is listed here.
test "each route keeps users apart" with scenarios {
  set_time_limit(5m)
  access_test.run(play, set_up_users, [
    :shared("/_calls/account/join"),
    :shared("/_calls/reset/*"),
    :shared("/_calls/machines/in_service"),
    :shared_input("/_calls/reports/add", "machine_id"),
  ])
}

// The test above lets a `:shared` route send anything. The next two play a scene twice, changing
// only a secret, and fail if any route then sends an outsider something different.
test "only staff can tell what a worker's email address is" with scenarios {
  set_time_limit(5m)
  two_worlds.run(play, worlds => {
    (owner, (bo, _)) = (signed_in("owner"), invited("bo"))
    _ = worlds.secretly_either(
      owner: owner,
      outsiders: [bo, anonymous()],
      () => owner.post_call(Server.people.invite("Ann", "ann@example.com", :worker)),
      () => owner.post_call(Server.people.invite("Ann", "amy@example.com", :worker)),
    )

    try_to_edit(bo, "any")
  })
}

test "a worker can't tell a small estimate from one that has gone to the owner" with scenarios {
  set_time_limit(5m)
  two_worlds.run(play, worlds => {
    firm = Firm()
    seen = firm.seen(firm.report())
    _ = worlds.secretly_either(
      owner: firm.mechanic,
      outsiders: [copy firm.worker, anonymous()],
      () => firm.mechanic.post_call(Server.repairs.estimate(seen, 20, "New plug")),
      () => firm.mechanic.post_call(Server.repairs.estimate(seen, 900, "New engine")),
    )

    try_to_edit(firm.worker, firm.machine_id)
  })
}

type Secret =
  | price
  | real_cost
  | still_wrong
  | bill_by_hand
  | corrected_bill
  | approval
  | approval_with_others
  | sending_back
  | resubmission
  | words_of_another

test "a worker can't tell a price, a bill, the owner's decision or another's words" with scenarios {
  set_time_limit(10m)
  secret = each(Secret.all)
  two_worlds.run(play, worlds => {
    firm = Firm()
    keep_from_worker(edit worlds, firm, secret)

    // His next report's id could count what was saved in between.
    _ = firm.report("It smokes")
    try_to_edit(firm.worker, firm.machine_id)
  })
}

// Each secret is about Mower 1, for which Wes has a request that's with the owner.
fn keep_from_worker(edit worlds: two_worlds.Worlds, firm: Firm, secret: Secret) {
  (id, outsiders) = (firm.estimated(600), [copy firm.worker, anonymous()])
  Firm { owner, mechanic, machine_id, .. } = firm
  _ = match secret {
    :price => {
      change = Edit.of(mower_details(), Details { ..mower_details(), price: 9000, life_years: 9 })
      worlds.secretly(
        owner,
        outsiders,
        () => owner.post_call(Server.machines.update(machine_id, change)),
      )
    }
    :real_cost => {
      firm.approve(id)
      firm.start(id)
      seen = firm.seen(id)
      worlds.secretly_either(
        owner,
        outsiders,
        () => mechanic.post_call(Server.repairs.finish(seen, 20)),
        () => mechanic.post_call(Server.repairs.finish(seen, 900)),
      )
    }
    :still_wrong => {
      firm.approve(id)
      firm.start(id)
      seen = firm.seen(id)
      worlds.secretly_either(
        owner,
        outsiders,
        () => mechanic.post_call(Server.repairs.finish(seen, 20, still_wrong: "It rattles")),
        () => mechanic.post_call(Server.repairs.finish(seen, 900, still_wrong: "Wes bent it")),
      )
    }
    :bill_by_hand => {
      bill = BillDetails { amount: 900, paid_on: day("2027-01-01"), work: "New deck" }
      worlds.secretly(owner, outsiders, () => owner.post_call(Server.bills.add(machine_id, bill)))
    }
    :corrected_bill => {
      firm.add_bill(20, "2027-01-01")
      correction = firm.correction(900)
      worlds.secretly(owner, outsiders, () => owner.post_call(correction))
    }
    :approval | :sending_back => {
      decision = call_for(if secret is :approval { :approve } else { :send_back }, firm.case(id))
      worlds.secretly(owner, outsiders, () => owner.post_call(decision))
    }
    :approval_with_others => {
      approving = firm.approving([id], up_to: 600)
      worlds.secretly(owner, outsiders, () => owner.post_call(approving))
    }
    :resubmission => {
      decision = call_for(:send_back, firm.case(id))
      reply = worlds.secretly(owner, outsiders, () => owner.post_call(decision))
      firm.estimate(id, 20)
      reply
    }
    :words_of_another => {
      bo = joined("bo")
      worlds.secretly_either(
        bo,
        outsiders,
        () => bo.post_call(Server.reports.add(machine_id, "It rattles", false)),
        () => bo.post_call(Server.reports.add(machine_id, "Wes hit a rock", true)),
      )
    }
  }
}

test "a worker can't tell whether a machine has a quote" with scenarios {
  set_time_limit(5m)
  two_worlds.run(play, worlds => {
    firm = Firm()
    (_, quoting) = (firm.estimated(320), firm.quoting())
    outsiders = [copy firm.worker, anonymous()]
    _ = worlds.secretly(firm.mechanic, outsiders, () => firm.mechanic.post_call(quoting))
    _ = firm.report("It smokes")
    try_to_edit(firm.worker, firm.machine_id)
  })
}

test "a worker can't tell an order's model, price or trade-in, or what was spent" with scenarios {
  set_time_limit(5m)
  two_worlds.run(play, worlds => {
    firm = Firm()
    firm.start(firm.estimated(320))
    other = ReplacementQuote { model: "Scag", price: 9000, trade_in: 0, life_years: 9 }
    _ = worlds.secretly_either(
      owner: firm.owner,
      outsiders: [copy firm.worker, anonymous()],
      () => order_at(firm, toro, spent: 0),
      () => order_at(firm, other, spent: 900),
    )

    _ = firm.with_mower("Mower 2").report()
    try_to_edit(firm.worker, firm.machine_id)
  })
}

test "a worker who never reported a machine can't tell that its replacement is on order"
    with scenarios {
  set_time_limit(5m)
  two_worlds.run(play, worlds => {
    (firm, ana) = (Firm(), joined("ana"))
    _ = firm.report()
    firm.retire()
    _ = worlds.secretly(firm.owner, [copy ana, anonymous()], () => order_at(firm, toro, spent: 0))
    try_to_edit(ana, firm.machine_id)
  })
}

fn order_at(firm: Firm, terms: ReplacementQuote, spent: Amount) -> Reply {
  firm.quote(terms)
  firm.owner.post_call(firm.replacing(spent_on_each: spent))
}

// two_worlds can't make up these calls' arguments.
fn try_to_edit(outsider: TestClient, machine_id: Str) {
  change = Edit.of(mower_details(), mower_details())
  _ = outsider.post_call(Server.machines.update(machine_id, change))
  quote = ShownQuote { machine_id, revision: "any", terms: toro }
  _ = outsider.post_call(Server.quotes.save(machine_id, Edit.of(none, some(toro))))
  _ = outsider.post_call(Server.quotes.remove(Seen.of(quote)))
  retirement = Retirement { machine_id, closes: [] }
  _ = outsider.post_call(Server.orders.place(Seen.of(Proposal { retirement, quote }), []))
  _ = outsider.post_call(Server.retirements.retire(Seen.of(retirement), []))
  _ = outsider.post_call(Server.small_estimates.approve_up_to(1_000_000, Seen.of([])))
  _ = outsider.post_call(Server.orders.cancel(machine_id, "any"))
  _ = outsider.post_call(Server.orders.arrive(machine_id, "any", mower_details("Mower 9")))
}

test "each person is offered just what the server lets them do, at each status" with scenarios {
  set_time_limit(5m)
  play(() => {
    firm = Firm()
    (status, action) = (each(Status.all), each(Action.all))
    id = request_with(firm, status)
    case = firm.case(id)
    expect case.status == status
    expect firm.worker.send(call_for(action, case)) fails e and e.kind is :forbidden

    (role, person) = each((Role.mechanic, copy firm.mechanic), (Role.owner, copy firm.owner))
    is_allowed = allowed(role, status).has(action)
    expect person.send(Server.jobs.file(id)).job.actions.has(action) == is_allowed
    expect person.post_call(call_for(action, case)).status() == (if is_allowed { 200 } else { 403 })
  })
}

table allowed(role: Role, status: Status) -> List<Action> {
  _         | :needs_estimate            => [:estimate, :dismiss]
  :mechanic | :with_owner or :sent_back  => [:estimate]
  :mechanic | :within_value or :approved => [:estimate, :dismiss, :start]
  :owner    | :with_owner                => [:estimate, :dismiss, :approve, :send_back]
  :owner    | :sent_back                 => [:estimate, :dismiss, :approve]
  :owner    | :within_value or :approved => [:estimate, :dismiss, :start, :send_back]
  _         | :under_way                 => [:estimate, :finish]
  _         | _                          => []
}

fn call_for(action: Action, case: Case) -> ExportCall<()> {
  seen = Seen.of(case.version)
  match action {
    :estimate => Server.repairs.estimate(seen, 10, "New plug")
    :start => Server.repairs.start(seen)
    :finish => Server.repairs.finish(seen, 10)
    :dismiss => Server.repairs.dismiss(seen, "It's fine")
    :approve => Server.verdicts.approve(Seen.of(case))
    :send_back => Server.verdicts.send_back(Seen.of(case), "Too much")
  }
}

fn request_with(firm: Firm, status: Status) -> Text {
  id = firm.report()
  if status is :within_value | :under_way | :finished { firm.estimate(id, 100) }
  if status is :with_owner | :sent_back | :approved { firm.estimate(id, 600) }
  if status is :under_way | :finished { firm.start(id) }
  match status {
    :sent_back => firm.send_back(id)
    :approved => firm.approve(id)
    :finished => firm.finish(id, 100)
    :withdrawn => firm.worker.send(Server.reports.withdraw(id))
    :dismissed => firm.mechanic.send(call_for(:dismiss, firm.case(id)))
    :retired => firm.retire()
    else => {}
  }

  id
}

// List what a lower role may use after `except`, so that a route that's added later is refused too.
const only_for_staff = """
  /_calls/* except /_calls/account/* /_calls/reset/* /_calls/session /_calls/sign_out /_calls/changes
  /_calls/machines/in_service /_calls/reports/*
  """

const only_for_owners = """
  /_calls/people/* /_calls/machines/* /_calls/bills/* /_calls/orders/*
  /_calls/verdicts/* /_calls/small_estimates/* /_calls/retirements/*
  except /_calls/machines/in_service
  /_calls/people/list /_calls/people/invite /_calls/people/withdraw
  /_calls/people/set_disabled
  """

// This is called for each of two users, on one server. If the test can't make an export work, it
// prints a line to add here, and a release waits for that.
fn set_up_users(name: Str) -> Customer {
  (user, signed_out, owner) = (joined(name), joined("old-{name}"), signed_in("owner"))
  expect signed_out.post("/_calls/sign_out", "").status() == 204
  ((mechanic, _), (leaver, leaver_id)) =
    (invited("mechanic-{name}", :mechanic), invited("left-{name}", :mechanic))
  machine_id = owner.send(Server.machines.add(mower_details("Mower of {name}")))
  make_each_call(Firm { owner, mechanic, worker: user, machine_id }, name)
  Customer {
    people: [user],
    staff: [copy owner, copy mechanic],  // They may see every user's data.
    staff_only: [only_for_staff],
    refused: [(signed_out, "/_calls/account/me"), (mechanic, only_for_owners)],
    leavers: [(leaver, owner.new_call(Server.people.set_disabled(leaver_id, true)))],
  }
}

// The test learns from these how to make the calls whose arguments have to agree with saved rows.
// The owner's come last, so that the mechanic is ready to try those that only work once.
fn make_each_call(firm: Firm, name: Str) {
  id = firm.estimated(600, trouble: "Trouble of {name}")
  small = firm.estimated(4, trouble: "Plug of {name}")
  (retired, replaced) = (wreck(firm, "Wreck of {name}"), wreck(firm, "Hulk of {name}"))
  firm.quote()
  firm.remove_quote()
  firm.quote()
  replaced.quote()

  firm.update(mower_details("Mower of {name}"))
  firm.send_back(id)
  firm.approve(id)
  firm.owner.send(firm.approving([small]))
  firm.add_bill(50, "2027-01-01", work: "Bill of {name}")
  _ = firm.owner.send(firm.correction(60))
  retired.retire()
  replaced.replace()
  firm.owner.send(replaced.canceling())
  replaced.replace()
  _ = firm.owner.send(replaced.arriving("Successor of {name}"))
}

// Adds a mower with two repairs under way.
fn wreck(firm: Firm, name: Str) -> Firm {
  added = firm.with_mower(name)
  for _ in 0..2 {
    added.start(added.estimated(50, trouble: "Trouble of {name}"))
  }

  added
}
