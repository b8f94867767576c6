// The small firm that most scenes begin with, and short ways to make its calls.
import calls { Edit, ExportCall, Seen }
import test_tabs { css }
import time { Date }
import server/scenarios { Checkpoint, TestClient, wait }
import ../share/money { Amount }
import ../share/replacing { ReplacementQuote, toro }
import ../share/worth { Balance, day }
import ./account { joined, signed_in }
import ./bills { BillDetails }
import ./desk { Desk }
import ./fleet { MachineFile }
import ./jobs { Case, Version }
import ./machines { Details }
import ./orders { Order, Proposal }
import ./quotes { ShownQuote }
import ./repairs
import ./reports { Outlook }
import ./retirements { Retirement, Spent }
import ./small_estimates { SmallEstimate }
import ./verdicts

// Mo is the mechanic, and Wes is a worker. The methods act on one machine, which at first is
// Mower 1. To act on another, call `with_mower`, `with_trimmer` or `with_machine`.
pub data Firm { owner: TestClient, mechanic: TestClient, worker: TestClient, machine_id: Text }

pub fn Firm.new() -> Firm {
  owner = signed_in("owner")
  machine_id = owner.send(Server.machines.add(mower_details()))
  Firm { owner, mechanic: joined("mo", :mechanic), worker: joined("wes"), machine_id }
}

// Day 0 is the day that a scene begins.
pub fn scene_day(number: Int) -> Date {
  day("2027-03-01").plus_days(number) else panic("it's in range")
}

// This mower loses exactly $1 a day, and is worth $500 on the day that a scene begins.
pub fn mower_details(name: Str = "Mower 1") -> Details {
  bought_on = day("2024-07-13")
  Details { name, kind: :mower, model: "Toro 30", price: 1461, bought_on, life_years: 4 }
}

pub fn Firm.add_mower(self, name: Str) -> Text {
  @owner.send(Server.machines.add(mower_details(name)))
}

pub fn Firm.with_machine(self, machine_id: Str) -> Firm { Firm { ..self, machine_id } }
pub fn Firm.with_mower(self, name: Str) -> Firm { @with_machine(@add_mower(name)) }

// The new trimmer is past its expected life, so it's worth nothing.
pub fn Firm.with_trimmer(self, name: Str = "Trimmer") -> Firm {
  details = Details { ..mower_details(name), kind: :trimmer, model: "Echo", life_years: 1 }
  @with_machine(@owner.send(Server.machines.add(details)))
}

// Changes the details that were entered for the machine.
pub fn Firm.update(self, details: Details) {
  _ = @owner.send(Server.machines.update(@machine_id, Edit.of(@file().details, details)))
}

// Has Wes report trouble, and returns the request's id.
pub fn Firm.report(self, trouble: Str = "It stalls", is_down: Bool = false) -> Text {
  @worker.send(Server.reports.add(@machine_id, trouble, is_down))
}

pub fn Firm.file(self) -> MachineFile { @owner.send(Server.fleet.file(@machine_id)) }
pub fn Firm.desk(self) -> Desk { @owner.send(Server.desk.overview()) }
pub fn Firm.balance(self) -> Balance { @file().balance }
pub fn Firm.case(self, id: Str) -> Case { @owner.send(Server.jobs.file(id)).job.case }
pub fn Firm.seen(self, id: Str) -> Seen<Version> { Seen.of(@case(id).version) }

pub fn Firm.estimate(self, id: Str, amount: Amount, work: Str = "New carburetor") {
  @mechanic.send(Server.repairs.estimate(@seen(id), amount, work))
}

// Returns the id of a new request that has this estimate.
pub fn Firm.estimated(self, amount: Amount, trouble: Str = "It stalls") -> Text {
  id = @report(trouble)
  @estimate(id, amount)
  id
}

pub fn Firm.shown(self, id: Str) -> Seen<Case> { Seen.of(@case(id)) }
pub fn Firm.approve(self, id: Str) { @owner.send(Server.verdicts.approve(@shown(id))) }

// Gives the call of a desk's button that has counted these requests' estimates as they now stand.
pub fn Firm.approving(self, ids: [Text], up_to: Amount = 50) -> ExportCall<()> {
  counted = ids.sorted().map(id => {
    case = @case(id)
    amount = case.estimate?.amount else panic("it has no estimate")
    SmallEstimate { id, revision: case.version.revision, amount }
  })

  Server.small_estimates.approve_up_to(up_to, Seen.of(counted))
}

pub fn Firm.send_back(self, id: Str) {
  @owner.send(Server.verdicts.send_back(@shown(id), "Try a used part"))
}

pub fn Firm.start(self, id: Str) { @mechanic.send(Server.repairs.start(@seen(id))) }

pub fn Firm.finish(self, id: Str, cost: Amount) {
  @mechanic.send(Server.repairs.finish(@seen(id), cost))
}

// Takes a repair from its report to its bill, and returns its id.
pub fn Firm.repaired(self, estimate: Amount, cost: Amount) -> Text {
  id = @estimated(estimate)
  @start(id)
  @finish(id, cost)
  id
}

// The total of the repairs, as a request's page shows it.
pub fn Firm.total_on_page(self, id: Str) -> Text {
  copy @owner.open_tab("/requests/{id}").texts(css(".bar-label strong"))[1]
}

// Waits for the mail to go out, and gives the lines of each one that this person was sent.
pub fn mails_to(name: Str, since: Checkpoint) -> List<List<Text>> {
  wait(1m)
  since.outgoing_calls("MAIL {name}@example.com")
    .map(sent => sent.body.lines().map(line => Text(line)))
}

// Gives the ids of the requests that a mail links to.
pub fn requests_in(mail: [Text]) -> List<Text> {
  mail.filter_map(line => Text(try line.strip_prefix("https://app.example/requests/")))
}

// What Wes is told of the machine that he reported last.
pub fn Firm.outlook(self) -> Outlook { @worker.send(Server.reports.mine())[0].outlook }

pub fn Firm.retirement(self) -> Seen<Retirement> { Seen.of(@file().retirement) }

// Says that this much was spent on each of the machine's repairs that has begun.
pub fn Firm.spending(self, amount: Amount) -> List<Spent> {
  begun = @retirement().value.closes.filter(version => version.stage.is_begun)
  begun.map(version => Spent { request_id: version.id, amount })
}

pub fn Firm.retire(self, spent_on_each: Amount = 0) {
  @owner.send(Server.retirements.retire(@retirement(), @spending(spent_on_each)))
}

pub fn Firm.add_bill(self, amount: Amount, paid_on: Str, work: Str = "New blades") {
  @owner.send(Server.bills.add(@machine_id, BillDetails { amount, paid_on: day(paid_on), work }))
}

// Gives the call that would change the machine's latest bill, which otherwise keeps its date.
pub fn Firm.correction(self, amount: Amount, paid_on: Date? = none) -> ExportCall<BillDetails> {
  bill = copy @file().bills[0]
  Server.bills.correct(@machine_id, bill.id, Edit.of(bill.details, BillDetails {
    ..bill.details,
    amount,
    paid_on: paid_on else bill.details.paid_on,
  }))
}

// Gives the call that would enter or revise the machine's quote.
pub fn Firm.quoting(self, terms: ReplacementQuote = toro) -> ExportCall<ReplacementQuote?> {
  Server.quotes.save(@machine_id, Edit.of(@file().quote?.terms, some(terms)))
}

pub fn Firm.quote(self, terms: ReplacementQuote = toro) { _ = @mechanic.send(@quoting(terms)) }

pub fn Firm.shown_quote(self) -> Seen<ShownQuote> {
  Seen.of(@file().quote else panic("there's no quote"))
}

pub fn Firm.remove_quote(self) { @mechanic.send(Server.quotes.remove(@shown_quote())) }

// Gives the call that would replace the machine as it now stands.
pub fn Firm.replacing(self, spent_on_each: Amount = 0) -> ExportCall<()> {
  proposal = Proposal { retirement: @retirement().value, quote: @shown_quote().value }
  Server.orders.place(Seen.of(proposal), @spending(spent_on_each))
}

pub fn Firm.replace(self, spent_on_each: Amount = 0) { @owner.send(@replacing(spent_on_each)) }
pub fn Firm.orders(self) -> List<Order> { @mechanic.send(Server.desk.overview()).orders }
fn Firm.order_id(self) -> Text { @file().order?.id else panic("it isn't on order") }
pub fn Firm.canceling(self) -> ExportCall<()> { Server.orders.cancel(@machine_id, @order_id()) }

pub fn Firm.arriving(self, name: Str = "Mower 1") -> ExportCall<Text> {
  Server.orders.arrive(@machine_id, @order_id(), mower_details(name))
}
