// Mower 1 is worth $500 when a scene begins. `toro` is $2,400, less $150, over 5 years.
import tasks
import test_tabs { BrowserTab, css }
import server/scenarios { becomes_true, wait }
import ../share/replacing { ReplacementQuote, toro }
import ./firm { Firm }
import ./main { play }

with scenarios, test_tabs

// The total, and then each order's machine, model, date and net price.
fn listed(tab: BrowserTab) -> List<Text> {
  tab.texts(css(".orders .amount, .orders td:nth-child(-n+4)"))
}

test "only the owner replaces a machine, and only where there's a quote" {
  play(() => {
    firm = Firm()
    page: Text = each("/machines/{firm.mower}", "/requests/{firm.estimated(735)}")
    firm.quote()
    replacing = firm.replacing()
    expect firm.owner.open_tab(page).is_visible("Replace it")
    expect not firm.mechanic.open_tab(page).is_visible("Replace it")
    for person in [copy firm.mechanic, copy firm.worker] {
      expect person.send(replacing) fails e
        and e.message == "Only the owner can order a replacement."
    }

    firm.remove_quote()
    tab = firm.owner.open_tab(page)
    expect tab.is_visible("Retire it") and not tab.is_visible("Replace it")
    expect firm.owner.send(replacing) fails e and e.message == "Mower 1 has no replacement quote."
  })
}

test "the owner has to look again at a quote that changes while they're deciding" {
  play(() => {
    firm = Firm()
    firm.add_bill(415, "2027-01-01")
    id = firm.estimated(320)
    firm.quote()
    tab = firm.owner.open_tab("/requests/{id}")
    tab.click("Replace it")
    expect tab.has_text(css("dialog"), "This puts Toro 48 on order, at a net price of $2,250")
    firm.quote(ReplacementQuote { ..toro, price: 2900 })
    wait(each(0s, 5s))
    tab.click("Replace Mower 1")
    expect tab.has_text(css("dialog .form-error"), "changed")
    expect firm.file().retired_at is none and firm.case(id).status is :with_owner
    expect firm.orders().is_empty()

    expect tab.has_text(css("dialog"), "at a net price of $2,750")
    tab.click("Replace Mower 1")
    expect tab.is_visible("A replacement for Mower 1 is on order.")
    expect firm.case(id).status is :retired
    expect listed(firm.mechanic.open_tab("/desk"))
      == ["Total $2,750", "Mower 1", "Toro 48", "Mar 1, 2027", "$2,750"]

    refusal = "A replacement for Mower 1 has already been ordered at this quote."
    expect firm.quote() fails e and e.message == refusal
    expect firm.remove_quote() fails e and e.message == refusal
    expect firm.replace() fails e and e.message == refusal
    tab.visit("/machines/{firm.mower}")
    expect tab.is_visible("This has been on order since Mar 1, 2027.")
    expect not ["Revise the quote", "Remove the quote", "Replace it"].any(
      label => tab.is_visible(label)
    )
  })
}

type Change = quote | quote_put_back | report | estimate | start

test "replacing is refused if the quote or the open requests have changed since they were shown" {
  play(() => {
    firm = Firm()
    id = firm.estimated(100)
    firm.quote()
    (replacing, change) = (firm.replacing(), each(Change.all))
    match change {
      :quote | :quote_put_back => firm.quote(ReplacementQuote { ..toro, price: 2900 })
      :report => _ = firm.report()
      :estimate => firm.estimate(id, 100)
      :start => firm.start(id)
    }

    if change is :quote_put_back { firm.quote() }
    before = firm.file()
    expect firm.owner.send(replacing) fails e and e.code == "changed_elsewhere"
    expect firm.file() == before
  })
}

test "an order is canceled, revised and placed again, and then comes last on the desk" {
  play(() => {
    firm = Firm()
    firm.retire()
    firm.quote()
    tab = firm.owner.open_tab("/machines/{firm.mower}")
    tab.click("Replace it")
    tab.click("Replace Mower 1")
    blower = Firm { ..firm, mower: firm.add_mower("Blower 1") }
    blower.quote(ReplacementQuote { model: "Stihl", price: 450, trade_in: 50, life_years: 4 })
    blower.replace()
    tab.visit("/desk")
    blower_row: List<Text> = ["Blower 1", "Stihl", "Mar 1, 2027", "$400"]
    expect listed(tab)
      == ["Total $2,650", "Mower 1", "Toro 48", "Mar 1, 2027", "$2,250"] + blower_row

    canceling = firm.canceling()
    expect firm.mechanic.send(canceling) fails e and e.kind is :forbidden
    expect firm.mechanic.open_tab("/desk").count(css(".orders button")) == 0
    tab.click("Cancel the order for Mower 1")
    tab.click(css("dialog button", text: "Cancel the order"))
    expect listed(tab) == ["Total $400"] + blower_row and firm.file().retired_at is not none

    wait(24h)
    firm.quote(ReplacementQuote { ..toro, price: 2000 })
    firm.replace()
    again: List<Text> = ["Mower 1", "Toro 48", "Mar 2, 2027", "$1,850"]
    expect becomes_true(15s, () => listed(tab) == ["Total $2,250"] + blower_row + again)
    expect firm.owner.send(canceling) fails e and e.message.contains("been canceled")
  })
}

test "a crash never leaves a machine retired without its order or its bill, or the other way round" {
  set_time_limit(5m)
  play(() => {
    firm = Firm()
    id = firm.estimated(100)
    firm.start(id)
    firm.quote()
    (replacing, before) = (firm.replacing(spent_on_each: 70), firm.file())
    _ = simulate(() => firm.owner.post_call(replacing))
    after = firm.file()
    expect after == before
      or (after.retired_at is not none
        and after.order is not none
        and after.balance.billed == 70
        and after.jobs.is_empty())
  })
}

test "of two orders and a revision that race, just one is saved" {
  play(() => {
    firm = Firm()
    firm.quote()
    (replacing, revising) =
      (firm.replacing(), firm.quoting(ReplacementQuote { ..toro, price: 2900 }))
    simulate(only: [], () => {
      replies = tasks.map_index(3, i => match i {
        0 | 1 => firm.owner.post_call(replacing)
        else => firm.mechanic.post_call(revising)
      })

      expect replies.count(reply => reply.status() == 200) == 1
      expect firm.orders().map(order => order.net_price.units)
        == (if replies[2].status() == 200 { List<Int>() } else { [225_000] })
    })
  })
}
