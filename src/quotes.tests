// Mower 1 is worth $500 when a scene begins. `toro` is $2,400, less $150, over 5 years.
import tasks
import test_tabs { BrowserTab, css }
import server/scenarios
import ../share/replacing { toro }
import ./desk
import ./firm { Firm }
import ./fleet
import ./jobs
import ./main { play }

with scenarios, test_tabs

fn figures(tab: BrowserTab) -> List<Text> { tab.texts(css(".replacement :is(h3, dd)")) }

test "the staff enter, revise and remove a quote, for a machine in service or retired" {
  play(() => {
    firm = Firm()
    if each(false, true) { firm.retire() }
    tab = firm.mechanic.open_tab("/machines/{firm.mower}")
    tab.click("Add a quote")
    tab.type("Make and model", "Toro 48")
    tab.type("Price", "1000")
    tab.type("Expected life in years", "3")
    tab.click("Save the quote")
    expect figures(tab) == ["Toro 48", "$1,000", "$0", "$1,000", "3 years", "$333.33"]

    office = firm.owner.open_tab("/machines/{firm.mower}")
    office.click("Revise the quote")
    office.type("Price", "2400")
    office.type("Trade-in", "150")
    office.type("Expected life in years", "5")
    office.click("Save the quote")
    expect figures(office) == ["Toro 48", "$2,400", "$150", "$2,250", "5 years", "$450"]

    office.click("Remove the quote")
    office.click("Remove it")
    expect figures(office).is_empty() and office.is_visible("Add a quote")
    expect office.texts(css(".history p"))[..3] == [
      "Owner removed the replacement quote",
      "Owner revised the replacement quote: Toro 48 at $2,400 less a trade-in of $150, to last 5 years",
      "mo entered a replacement quote: Toro 48 at $1,000, to last 3 years",
    ]
  })
}

test "a trade-in above the price is refused, and so is a life of 0 or 31 years" {
  play(() => {
    firm = Firm()
    tab = firm.mechanic.open_tab("/machines/{firm.mower}")
    tab.click("Add a quote")
    tab.type("Price", "150")
    tab.type("Trade-in", "150.01")
    tab.type("Expected life in years", "5")
    tab.click("Save the quote")
    expect tab.has_text(css("dialog"), "The trade-in can't be more than the price.")

    tab.type("Trade-in", "150")
    for life in ["0", "31"] {
      tab.type("Expected life in years", life)
      tab.click("Save the quote")
      expect tab.is_visible("Enter a whole number of years, from 1 to 30.")
    }

    expect firm.file().quote is none
    tab.type("Expected life in years", "30")
    tab.click("Save the quote")
    expect figures(tab) == ["Unnamed model", "$150", "$150", "$0", "30 years", "$0"]
  })
}

test "a quote isn't saved over, or removed, from a screen that's behind" {
  play(() => {
    firm = Firm()
    entering = firm.quoting(ReplacementQuote { ..toro, price: 2000 })
    firm.quote()
    expect firm.owner.send(entering) fails e and e.code == "changed_elsewhere"

    removal = Server.quotes.remove(firm.shown_quote())
    firm.quote(ReplacementQuote { ..toro, price: 2900 })
    firm.quote()
    expect firm.owner.send(removal) fails e and e.code == "changed_elsewhere"

    before = firm.file()
    firm.quote()
    expect firm.file() == before
  })
}

test "of two first quotes that race, just one is saved" {
  play(() => {
    firm = Firm()
    (first, second) = (firm.quoting(), firm.quoting(ReplacementQuote { ..toro, price: 2900 }))
    simulate(only: [], () => {
      replies = tasks.map_index(2, i => match i {
        0 => firm.owner.post_call(first)
        else => firm.mechanic.post_call(second)
      })

      expect replies.count(reply => reply.status() == 200) == 1
    })
  })
}

test "a worker is refused each call that reads or changes a quote" {
  play(() => {
    firm = Firm()
    id = firm.estimated(320)
    expect firm.worker.send(firm.quoting()) fails e and e.kind is :forbidden
    firm.quote()
    expect firm.worker.send(firm.quoting()) fails e and e.kind is :forbidden
    expect firm.worker.send(Server.quotes.remove(firm.shown_quote())) fails e
      and e.kind is :forbidden
    expect firm.worker.send(Server.fleet.file(firm.mower)) fails e and e.kind is :forbidden
    expect firm.worker.send(Server.jobs.file(id)) fails e and e.kind is :forbidden
    expect firm.worker.send(Server.desk.overview()) fails e and e.kind is :forbidden
  })
}
