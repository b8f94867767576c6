// Mower 1 is worth $500 when a scene begins. `toro` is $2,400, less $150, over 5 years.
import test_tabs { BrowserTab, css }
import server/scenarios { TestClient, becomes_true, kill, start, wait }
import ../share/money { Amount }
import ../share/replacing { ReplacementQuote, toro }
import ./account { joined }
import ./firm { Firm, mower_details }
import ./fleet { MachineFile }
import ./machines
import ./main { play }
import ./races { is_saved, race }
import ./reports { News }

with scenarios, test_tabs

// The total, and then each order's machine, model, date and net price.
fn listed(tab: BrowserTab) -> List<Text> {
  tab.texts(css(".orders .amount, .orders td:nth-child(-n+4)"))
}

test "only the owner replaces a machine, and only where there's a quote" {
  play(() => {
    firm = Firm()
    page: Text = each("/machines/{firm.machine_id}", "/requests/{firm.estimated(735)}")
    firm.quote()
    replacing = firm.replacing()
    expect firm.owner.open_tab(page).is_visible("Replace it")
    expect not firm.mechanic.open_tab(page).is_visible("Replace it")
    for person in [copy firm.mechanic, copy firm.worker] {
      expect person.send(replacing) fails e
        and e.message == "Only the owner can order a replacement."
    }

    firm.remove_quote()
    tab = firm.owner.open_tab(page)
    expect tab.is_visible("Retire it") and not tab.is_visible("Replace it")
    expect firm.owner.send(replacing) fails e and e.message == "Mower 1 has no replacement quote."
  })
}

test "the owner has to look again at a quote that changes while they're deciding" {
  play(() => {
    firm = Firm()
    firm.add_bill(415, "2027-01-01")
    id = firm.estimated(320)
    firm.quote()
    tab = firm.owner.open_tab("/requests/{id}")
    tab.click("Replace it")
    expect tab.has_text(css("dialog"), "This puts Toro 48 on order, at a net price of $2,250")
    firm.quote(ReplacementQuote { ..toro, price: 2900 })
    wait(each(0s, 5s))
    tab.click("Replace Mower 1")
    expect tab.has_text(css("dialog .form-error"), "changed")
    expect firm.file().retired_at is none and firm.case(id).status is :with_owner
    expect firm.orders().is_empty()

    expect tab.has_text(css("dialog"), "at a net price of $2,750")
    tab.click("Replace Mower 1")
    expect tab.is_visible("A replacement for Mower 1 is on order.")
    expect firm.case(id).status is :retired
    expect listed(firm.mechanic.open_tab("/desk"))
      == ["Total $2,750", "Mower 1", "Toro 48", "Mar 1, 2027", "$2,750"]

    refusal = "A replacement for Mower 1 has already been ordered at this quote."
    expect firm.quote() fails e and e.message == refusal
    expect firm.remove_quote() fails e and e.message == refusal
    expect firm.replace() fails e and e.message == refusal
    tab.visit("/machines/{firm.machine_id}")
    expect tab.is_visible("This has been on order since Mar 1, 2027.")
    expect not ["Revise the quote", "Remove the quote", "Replace it"].any(
      label => tab.is_visible(label)
    )
  })
}

type Change = quote | quote_put_back | report | estimate | start

test "replacing is refused if the quote or the open requests have changed since they were shown" {
  play(() => {
    firm = Firm()
    id = firm.estimated(100)
    firm.quote()
    (replacing, change) = (firm.replacing(), each(Change.all))
    match change {
      :quote | :quote_put_back => firm.quote(ReplacementQuote { ..toro, price: 2900 })
      :report => _ = firm.report()
      :estimate => firm.estimate(id, 100)
      :start => firm.start(id)
    }

    if change is :quote_put_back { firm.quote() }
    before = firm.file()
    expect firm.owner.send(replacing) fails e and e.code == "changed_elsewhere"
    expect firm.file() == before
  })
}

test "an order is canceled, revised and placed again, and then comes last on the desk" {
  play(() => {
    firm = Firm()
    firm.retire()
    firm.quote()
    tab = firm.owner.open_tab("/machines/{firm.machine_id}")
    tab.click("Replace it")
    tab.click("Replace Mower 1")
    blower = firm.with_mower("Blower 1")
    blower.quote(ReplacementQuote { model: "Stihl", price: 450, trade_in: 50, life_years: 4 })
    blower.replace()
    tab.visit("/desk")
    blower_row: List<Text> = ["Blower 1", "Stihl", "Mar 1, 2027", "$400"]
    expect listed(tab)
      == ["Total $2,650", "Mower 1", "Toro 48", "Mar 1, 2027", "$2,250"] + blower_row

    canceling = firm.canceling()
    expect firm.mechanic.send(canceling) fails e and e.kind is :forbidden
    expect firm.mechanic.open_tab("/desk").count(css(".orders button")) == 0
    tab.click("Cancel the order for Mower 1")
    tab.click(css("dialog button", text: "Cancel the order"))
    expect listed(tab) == ["Total $400"] + blower_row and firm.file().retired_at is not none

    wait(24h)
    firm.quote(ReplacementQuote { ..toro, price: 2000 })
    firm.replace()
    again: List<Text> = ["Mower 1", "Toro 48", "Mar 2, 2027", "$1,850"]
    expect becomes_true(15s, () => listed(tab) == ["Total $2,250"] + blower_row + again)
    expect firm.owner.send(canceling) fails e and e.message.contains("been canceled")
  })
}

test "a crash never leaves a machine retired without its order or its bill, or the other way round" {
  set_time_limit(5m)
  play(() => {
    firm = Firm()
    id = firm.estimated(100)
    firm.start(id)
    firm.quote()
    (replacing, before) = (firm.replacing(spent_on_each: 70), firm.file())
    _ = simulate(() => firm.owner.post_call(replacing))
    after = firm.file()
    expect after == before
      or (after.retired_at is not none
        and after.order is not none
        and after.balance.billed == 70
        and after.jobs.is_empty())
  })
}

test "of two orders and a revision that race, just one is saved" {
  play(() => {
    firm = Firm()
    firm.quote()
    (replacing, revising) =
      (firm.replacing(), firm.quoting(ReplacementQuote { ..toro, price: 2900 }))
    replies = race([
      firm.owner.new_call(replacing),
      firm.owner.new_call(replacing),
      firm.mechanic.new_call(revising),
    ])

    expect replies.count(is_saved) == 1
    expect firm.orders().map(order => order.net_price.units)
      == (if is_saved(replies[2]) { List<Int>() } else { [225_000] })
  })
}

// ## Arrival

fn firm_with_order() -> Firm {
  firm = Firm()
  firm.add_bill(415, "2027-01-01")
  _ = firm.estimated(320)
  firm.quote()
  firm.replace()
  firm
}

test "on a phone, an order's buttons come after its figures, with some room" {
  set_time_limit(2m)
  play(() => {
    tab = firm_with_order().owner.open_tab("/desk")
    for width in [320, 390, 700] {
      tab.resize(width, 1100)
      above = tab.bounding_boxes(css(".orders td:nth-child(-n+4)"))
      buttons = tab.bounding_boxes(css(".orders td .small"))
      expect above.size == 4 and buttons.size == 2
      expect buttons.all(button => above.all(cell => button.y >= cell.y + cell.height + 8.0))
    }
  })
}

fn arrival_form(owner: TestClient) -> BrowserTab {
  tab = owner.open_tab("/desk")
  tab.click("Record the arrival for Mower 1")
  tab
}

test "an arrival is recorded once, on the usual form, and the two machines link to each other" {
  play(() => {
    firm = firm_with_order()
    kill()
    start([])
    expect firm.mechanic.send(firm.arriving()) fails e and e.kind is :forbidden
    _ = firm.add_mower("Mower 2")
    wait(24h)
    (first, second) = (arrival_form(firm.owner), arrival_form(joined("ann", :owner)))
    labels = [
      "Name",
      "Kind",
      "Make and model",
      "Purchase price",
      "Bought on",
      "Expected life in years",
    ]
    expect labels.map(label => first.value(label))
      == ["Mower 1", "mower", "Toro 48", "2400.00", "2027-03-02", "5"]

    first.type("Name", "mower 2")
    first.click("Add machine")
    expect first.is_visible("Another machine already has that name.") and firm.orders().size == 1
    first.type("Name", "Mower 1")
    first.type("Purchase price", "2450")
    first.click("Add machine")
    expect first.texts(css(".stats dd:first-of-type"))[..3] == ["$2,450", "$2,450", "$0"]
    expect first.is_visible("It has had no repairs.") and first.count(css(".jobs")) == 0
    expect first.is_visible("Add a quote")

    second.type("Name", "Mower 9")
    second.click("Add machine")
    expect second.is_visible("This order has already arrived or been canceled.")
    expect firm.owner.send(Server.fleet.list()).size == 3 and firm.orders().is_empty()

    first.click("Edit")
    first.type("Name", "Mower 7")
    first.click("Save")
    expect first.texts(css(".succession")) == ["It replaced Mower 1."]
    first.click("Mower 1")
    expect first.address() == "/machines/{firm.machine_id}"
    expect first.texts(css(".succession")) == ["It was replaced by Mower 7."]
    expect first.texts(css(".history p"))[..4] == [
      "Owner (owner) recorded the arrival of its replacement, Mower 1",
      "Owner (owner) ordered its replacement: Toro 48 at a net price of $2,250",
      "Owner (owner) retired the machine",
      "mo (mechanic) entered a replacement quote: Toro 48 at $2,400 less a trade-in of $150, to last 5 years",
    ]
    first.click("Mower 7")
    expect first.texts(css("h1")) == ["Mower 7"]
  })
}

test "a machine that has been replaced is never ordered for again, though its replacement can be" {
  play(() => {
    firm = firm_with_order()
    canceling = firm.canceling()
    successor = firm.with_machine(firm.owner.send(firm.arriving("Mower 7")))
    successor.quote()
    if each(false, true) { successor.replace() } else { successor.retire() }
    before = firm.file()
    expect firm.owner.send(canceling) fails e and e.kind is :invalid
    expect firm.replace() fails e and e.kind is :invalid
    expect firm.quote(ReplacementQuote { ..toro, price: 2000 }) fails e and e.kind is :invalid
    expect firm.remove_quote() fails e and e.kind is :invalid
    expect firm.file() == before and not before.may_order and not before.may_change_quote
  })
}

test "an arrival form that was left open is refused once its order is canceled, though there's another" {
  play(() => {
    firm = firm_with_order()
    tab = arrival_form(joined("ann", :owner))
    firm.owner.send(firm.canceling())
    expect firm.file().history[0].deed == "canceled the order for its replacement"
    firm.quote(ReplacementQuote { ..toro, price: each(2000, 2400) })
    firm.replace()
    expect becomes_true(15s, () => tab.is_visible("This order has ended."))
    tab.click("Add machine")
    expect tab.is_visible("This order has already arrived or been canceled.")
    expect firm.orders().size == 1 and firm.owner.send(Server.machines.in_service()).is_empty()
  })
}

test "of two arrivals and a cancellation that race, just one is saved" {
  play(() => {
    firm = firm_with_order()
    replies = race([
      firm.owner.new_call(firm.arriving("Mower 1")),
      firm.owner.new_call(firm.arriving("Mower 9")),
      firm.owner.new_call(firm.canceling()),
    ])

    expect replies.count(is_saved) == 1 and firm.orders().is_empty()
    expect firm.owner.send(Server.machines.in_service()).size
      == (if is_saved(replies[2]) { 0 } else { 1 })
  })
}

test "a crash never leaves both the order and the new machine, or neither" {
  set_time_limit(5m)
  play(() => {
    firm = firm_with_order()
    arriving = firm.arriving()
    _ = simulate(() => firm.owner.post_call(arriving))
    expect firm.orders().size + firm.owner.send(Server.machines.in_service()).size == 1
  })
}

// ## A plain model of one machine's replacement

// Each of the last three is sent from the screen as it is now, or as it was at the last `look`.
type Step =
  | quote(is_dear: Bool)
  | remove_quote
  | retire
  | look
  | order(is_behind: Bool)
  | cancel(is_behind: Bool)
  | arrive(is_behind: Bool)

type Steps = List<Step> where it.size <= 20

// `quotes` and `orders` count how many there have been.
data Model {
  price: Amount? = none,
  quotes: Int = 0,
  orders: Int = 0,
  is_retired: Bool = false,
  is_on_order: Bool = false,
  has_arrived: Bool = false,
}

// Returns whether the step is allowed. `shown` is how things were on the screen that it came from.
fn Model.take_step(edit self, step: Step, shown: Model) -> Bool {
  is_free = not @is_on_order and not @has_arrived
  match step {
    :quote(is_dear) if is_free => {
      if @price != price_for(is_dear) { @quotes += 1 }
      @price = price_for(is_dear)
    }
    :remove_quote if is_free and @price is not none => @price = none
    :retire if not @is_retired => @is_retired = true
    // Wes's request is open until the machine is retired.
    :order(_)
        if is_free
          and @price is not none
          and shown.price is not none
          and shown.quotes == @quotes
          and shown.is_retired == @is_retired => {
      (@is_retired, @is_on_order, @orders) = (true, true, @orders + 1)
    }
    :cancel(_) | :arrive(_) if @is_on_order and shown.is_on_order and shown.orders == @orders => {
      (@is_on_order, @has_arrived) = (false, step is :arrive(_))
    }
    else => return step is :look
  }

  true
}

fn price_for(is_dear: Bool) -> Amount {
  if is_dear { 2900 } else { 2400 }
}

fn send_step(firm: Firm, step: Step, screen: MachineFile) {
  quote = screen.quote else ShownQuote { machine_id: firm.machine_id, revision: "", terms: toro }
  order_id = screen.order?.id else ""
  match step {
    :quote(is_dear) => firm.quote(ReplacementQuote { ..toro, price: price_for(is_dear) })
    :remove_quote => firm.mechanic.send(Server.quotes.remove(Seen.of(quote)))
    :retire => firm.retire()
    :look => {}
    :order(_) => firm.owner.send(
      Server.orders.place(Seen.of(Proposal { retirement: screen.retirement, quote }), [])
    )
    :cancel(_) => firm.owner.send(Server.orders.cancel(firm.machine_id, order_id))
    :arrive(_) =>
      _ = firm.owner.send(Server.orders.arrive(firm.machine_id, order_id, mower_details("Mower 7")))
  }
}

fn play_beside_model(steps: [Step]) {
  play(() => {
    firm = Firm()
    _ = firm.report()
    var model = Model {}, looked = (Model {}, firm.file())
    for step in steps {
      if step is :look { looked = (model, firm.file()) }
      is_behind = step is :order(true) | :cancel(true) | :arrive(true)
      (shown, screen) = if is_behind { copy looked } else { (copy model, firm.file()) }
      expect (send_step(firm, step, screen) fails _) != model.take_step(step, shown)

      file = firm.file()
      expect file.quote?.terms.price == model.price
        and (file.retired_at is not none) == model.is_retired
      expect firm.orders().map(order => Amount.of(order.net_price + 150))
        == (if model.is_on_order { [model.price] } else { [] })
      expect firm.owner.send(Server.fleet.list()).size == (if model.has_arrived { 2 } else { 1 })
      news: News = if model.has_arrived {
        :arrived("Mower 7")
      } else if model.is_on_order {
        :on_order
      } else {
        :not_ordered
      }

      expect firm.worker.send(Server.reports.mine())[0].replacement == news
    }
  })
}

test "the server takes just the steps toward a replacement that the model does" (steps: Steps) {
  set_time_limit(5m)
  play_beside_model([:quote(false), :look] + steps)
}

test "the server agrees with the model on steps from a screen that's behind" {
  play_beside_model([
    :order(false), :quote(false), :look, :remove_quote, :quote(false), :order(true), :look, :retire,
    :order(true), :look, :order(true), :look, :cancel(false), :order(true), :cancel(true),
    :arrive(true), :quote(true), :arrive(false), :cancel(false), :order(false), :remove_quote,
  ])
}
