// Mower 1 is worth $500 when a scene begins. `toro` is $2,400, less $150, over 5 years.
import test_tabs { BrowserTab, css }
import server/scenarios { becomes_true, checkpoint, wait }
import ../share/money { Amount }
import ../share/replacing { toro }
import ./desk
import ./firm { Firm, mails_to }
import ./fleet
import ./jobs
import ./main { play }
import ./races { is_saved, race }
import ./screens { outlook_lines, width }
import ./verdicts

with scenarios, test_tabs

fn quote_figures(tab: BrowserTab) -> List<Text> { tab.texts(css(".replacement :is(h3, dd)")) }

test "the staff enter, revise and remove a quote, for a machine in service or retired" {
  play(() => {
    firm = Firm()
    if each(false, true) { firm.retire() }
    tab = firm.mechanic.open_tab("/machines/{firm.machine_id}")
    tab.click("Add a quote")
    tab.type("Make and model", "Toro 48")
    tab.type("Price", "1000")
    tab.type("Expected life in years", "3")
    tab.click("Save the quote")
    expect quote_figures(tab) == ["Toro 48", "$1,000", "$0", "$1,000", "3 years", "$333.33"]

    office = firm.owner.open_tab("/machines/{firm.machine_id}")
    office.click("Revise the quote")
    office.type("Price", "2400")
    office.type("Trade-in", "150")
    office.type("Expected life in years", "5")
    office.click("Save the quote")
    expect quote_figures(office) == ["Toro 48", "$2,400", "$150", "$2,250", "5 years", "$450"]

    office.click("Remove the quote")
    office.click("Remove it")
    expect quote_figures(office).is_empty() and office.is_visible("Add a quote")
    expect office.texts(css(".history p"))[..3] == [
      "Owner (owner) removed the replacement quote",
      "Owner (owner) revised the replacement quote: Toro 48 at $2,400 less a trade-in of $150, to last 5 years",
      "mo (mechanic) entered a replacement quote: Toro 48 at $1,000, to last 3 years",
    ]
  })
}

test "a trade-in above the price is refused, and so is a life of 0 or 31 years" {
  play(() => {
    firm = Firm()
    tab = firm.mechanic.open_tab("/machines/{firm.machine_id}")
    tab.click("Add a quote")
    tab.type("Price", "150")
    tab.type("Trade-in", "150.01")
    tab.type("Expected life in years", "5")
    tab.click("Save the quote")
    expect tab.has_text(css("dialog"), "The trade-in can't be more than the price.")

    tab.type("Trade-in", "150")
    for life in ["0", "31"] {
      tab.type("Expected life in years", life)
      tab.click("Save the quote")
      expect tab.is_visible("Enter a whole number of years, from 1 to 30.")
    }

    expect firm.file().quote is none
    tab.type("Expected life in years", "30")
    tab.click("Save the quote")
    expect quote_figures(tab) == ["Unnamed model", "$150", "$150", "$0", "30 years", "$0"]
  })
}

test "a quote isn't saved over, or removed, from a screen that's behind" {
  play(() => {
    firm = Firm()
    entering = firm.quoting(ReplacementQuote { ..toro, price: 2000 })
    firm.quote()
    expect firm.owner.send(entering) fails e and e.code == "changed_elsewhere"

    removal = Server.quotes.remove(firm.shown_quote())
    firm.quote(ReplacementQuote { ..toro, price: 2900 })
    firm.quote()
    expect firm.owner.send(removal) fails e and e.code == "changed_elsewhere"

    before = firm.file()
    firm.quote()
    expect firm.file() == before
  })
}

test "of two first quotes that race, just one is saved" {
  play(() => {
    firm = Firm()
    (first, second) = (firm.quoting(), firm.quoting(ReplacementQuote { ..toro, price: 2900 }))
    replies = race([firm.owner.new_call(first), firm.mechanic.new_call(second)])
    expect replies.count(is_saved) == 1
  })
}

test "a worker is refused each call that reads or changes a quote" {
  play(() => {
    firm = Firm()
    id = firm.estimated(320)
    expect firm.worker.send(firm.quoting()) fails e and e.kind is :forbidden
    firm.quote()
    expect firm.worker.send(firm.quoting()) fails e and e.kind is :forbidden
    expect firm.worker.send(Server.quotes.remove(firm.shown_quote())) fails e
      and e.kind is :forbidden
    expect firm.worker.send(Server.fleet.file(firm.machine_id)) fails e and e.kind is :forbidden
    expect firm.worker.send(Server.jobs.file(id)) fails e and e.kind is :forbidden
    expect firm.worker.send(Server.desk.overview()) fails e and e.kind is :forbidden
  })
}

// ## The comparison

fn comparison(tab: BrowserTab) -> List<Text> {
  tab.texts(css(".comparison, .replacement .bar-label strong"))
}

// The yearly cost, and then the bills, the repairs under way or approved, and the estimate.
fn comparison_widths(tab: BrowserTab) -> List<Text> {
  ["replacing", "billed", "under-way", "approved", "estimate"].map(
    series => width(tab, ".replacement .{series}")
  )
}

test "a waiting estimate's page and the morning's mail compare it with the quote" {
  play(() => {
    firm = Firm()
    firm.add_bill(415, "2027-01-01")
    id = firm.estimated(320)
    wait(1m)
    (since, case) = (checkpoint(), firm.case(id))
    tab = firm.mechanic.open_tab("/requests/{id}")
    expect comparison(tab).is_empty() and tab.is_visible("Add a quote")

    (price, net, yearly, finding): (Amount, Str, Str, Str) = match each(0..3) {
      0 => (2400, "$2,250", "$450", "Replacing is lower by $285")
      1 => (4150, "$4,000", "$800", "Repairs are lower by $65")
      else => (3825, "$3,675", "$735", "Replacing and repairs are equal")
    }

    firm.quote()
    firm.quote(ReplacementQuote { ..toro, price })
    expect becomes_true(15s, () => comparison(tab) == [finding, yearly, "$735"])
    expect quote_figures(tab) == ["Toro 48", dollars(price), "$150", net, "5 years", yearly]
    expect firm.case(id) == case and case.status is :with_owner
    expect mails_to("owner", since).is_empty()

    tab.close()
    wait(5h)
    expect mails_to("owner", since) == [
      [
        "Mower 1 is worth $500.",
        "An estimate of $320 takes its past year's repairs to $735.",
        "The replacement quote is Toro 48, at a net price of {net} and a yearly cost of {yearly}.",
        "{finding}.",
        "https://app.example/requests/{id}",
      ],
    ]

    // He approves what he saw before there was a quote.
    firm.owner.send(Server.verdicts.approve(Seen.of(case)))
    firm.remove_quote()
    expect firm.case(id).status is :approved
  })
}

test "repairs that are lower than replacing still need the owner if they're above the value" {
  play(() => {
    firm = Firm().with_trimmer()
    firm.quote(ReplacementQuote { model: "Echo", price: 300, life_years: 3 })
    id = firm.estimated(4)
    expect comparison(firm.mechanic.open_tab("/requests/{id}"))
      == ["Repairs are lower by $96", "$100", "$4"]
    expect firm.case(id).status is :with_owner
    expect firm.start(id) fails e and e.message.contains("needs the owner's approval")
  })
}

test "repairs above the value have only passed it while they're lower than replacing" {
  play(() => {
    firm = Firm()
    firm.add_bill(415, "2027-01-01")
    id = firm.estimated(89)
    (price, heading, compared): (Amount?, Str, List<Text>) = match each(0..4) {
      0 => (4000, "Repairs have passed its value", ["Repairs are lower by $296"])
      1 => (2520, "Fixing it has stopped making sense", ["Replacing and repairs are equal"])
      2 => (2400, "Fixing it has stopped making sense", ["Replacing is lower by $24"])
      else => (none, "Fixing it has stopped making sense", [])
    }

    if price is some(quoted) {
      firm.quote(ReplacementQuote { ..toro, price: quoted, trade_in: 0 })
    }

    tab = firm.owner.open_tab("/requests/{id}")
    expect outlook_lines(tab) == [heading, "Repairs come out $4 higher than the machine is worth."]
    expect tab.texts(css(".comparison")) == compared and firm.case(id).status is :with_owner
  })
}

test "that heading counts the other repairs, follows typing, and stays once the repair starts" {
  play(() => {
    firm = Firm()
    firm.quote(ReplacementQuote { ..toro, price: 4000, trade_in: 0 })
    firm.start(firm.estimated(415))
    id = firm.estimated(89)
    tab = firm.mechanic.open_tab("/requests/{id}")
    tab.click("Revise the estimate")
    tab.type("Parts and labor", "85")
    expect outlook_lines(tab)[0] == "Still worth fixing"
    tab.type("Parts and labor", "384.99")
    expect outlook_lines(tab)[0] == "Repairs have passed its value"
    tab.type("Parts and labor", "385")
    expect outlook_lines(tab)[0] == "Fixing it has stopped making sense"

    firm.approve(id)
    firm.start(id)
    office = firm.owner.open_tab("/requests/{id}")
    expect outlook_lines(office)[0] == "Repairs have passed its value"
    office.visit("/requests/{firm.report()}")
    expect outlook_lines(office)[0] == "Already $4 over its value"
  })
}

test "the bars count each repair once, follow typing, and are only for an estimate that's waiting" {
  play(() => {
    firm = Firm()
    firm.quote()
    firm.add_bill(100, "2027-01-01")
    (stopped, started, approved) = (firm.estimated(30), firm.estimated(50), firm.estimated(150))
    for id in [stopped, started] { firm.start(id) }
    firm.send_back(approved)
    firm.approve(approved)
    firm.estimate(stopped, 700)
    tab = firm.mechanic.open_tab("/requests/{stopped}")
    expect comparison(tab) == ["Replacing is lower by $550", "$450", "$1,000"]
    expect comparison_widths(tab) == ["45%", "10%", "5%", "15%", "70%"]

    tab.click("Revise the estimate")
    tab.type("Parts and labor", "60")
    expect comparison(tab) == ["Repairs are lower by $90", "$450", "$360"]
      and comparison_widths(tab)[0] == "100%"

    tab.visit("/requests/{approved}")
    expect comparison(tab) == ["Repairs are lower by $120", "$450", "$330"]
    for id in [started, firm.report()] {
      tab.visit("/requests/{id}")
      expect tab.count(css(".replacement")) == 0
    }
  })
}

test "a free replacement and a free repair are equal" {
  play(() => {
    firm = Firm()
    firm.quote(ReplacementQuote { ..toro, price: 150 })
    tab = firm.mechanic.open_tab("/requests/{firm.estimated(0)}")
    expect comparison(tab) == ["Replacing and repairs are equal", "$0", "$0"]
    expect comparison_widths(tab).all(it => it == "0%")
  })
}
