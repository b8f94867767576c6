import test_tabs { css }
import server/scenarios { wait }
import ./account { signed_in }
import ./firm { Firm, mower_details }
import ./machines { Details }
import ./main { play }

test "the owner adds a machine, mends a mistake, and sees its value" with scenarios, test_tabs {
  play(() => {
    tab = signed_in("owner").open_tab("/machines")
    expect tab.is_visible("There are no machines here.")
    tab.click("Add a machine")
    tab.type("Name", "Blower 1")
    tab.type("Kind", "Blower")
    tab.type("Purchase price", "730")
    tab.type("Bought on", "2028-03-01")
    tab.type("Expected life in years", "2")
    tab.click("Add machine")
    expect tab.is_visible("The day it was bought can't be in the future.")

    tab.type("Bought on", "2026-03-01")
    tab.click("Add machine")
    expect tab.texts(css(".stats dd"))[..4]
      == ["$730", "Bought Mar 1, 2026", "$365.49", "Expected to last 2 years"]  // 366 of 731 days

    tab.click("Edit")
    tab.type("Expected life in years", "1")
    tab.click("Save")
    expect tab.texts(css(".stats dd"))[2] == "$0"
  })
}

test "the table shows each day's value, and offers a mechanic no changes"
    with scenarios, test_tabs {
  play(() => {
    firm = Firm()
    wait(48h)
    tab = firm.mechanic.open_tab("/machines")
    expect tab.texts(css("tbody td"))[1..4] == ["Mower", "No requests", "$498"]
    expect not tab.is_visible("Add a machine")
    tab.click("Mower 1")
    expect tab.is_visible("$498") and not tab.is_visible("Edit")
    tab.visit("/add-machine")
    expect tab.is_visible("Only the owner can add or edit a machine.")
  })
}

test "a worker who opens the machines is told that they're for the staff"
    with scenarios, test_tabs {
  play(() => {
    firm = Firm()
    tab = firm.worker.open_tab(each("/machines", "/machines/{firm.machine_id}"))
    expect tab.is_visible("That's only for the mechanic and the owner.")
  })
}

test "a machine's chart and figures show its value against its bills" with scenarios, test_tabs {
  play(() => {
    firm = Firm()
    firm.add_bill(150, "2025-07-13")
    firm.add_bill(300, "2026-10-25")
    firm.start(firm.estimated(75))
    tab = firm.mechanic.open_tab("/machines/{firm.machine_id}")
    expect tab.texts(css(".stats dd:first-of-type")) == ["$1,461", "$500", "$375", "$125"]
    expect tab.is_visible("$75 of that is under way")

    // The plot is 1,461 days wide and $1,500 high. The bills are on days 365 and 834, the first is
    // a year old on day 730, and today is day 961.
    expect tab.texts(css("text.amount")) == ["$0", "$500", "$1,000", "$1,500"]
    expect tab.texts(css(".life-chart .key")) == ["Value", "Past year's bills", "Not billed yet"]
    expect tab.texts(css("text.year")) == ["2025", "2026", "2027", "2028"]
    expect tab.attribute(css(".value-line"), "points") == "0,2.6 100,100 100,100"
    expect tab.attribute(css(".bills-area"), "points")
      == "0,100 0,100 24.98,100 24.98,90 49.97,90 49.97,100 57.08,100 57.08,80 65.78,80 65.78,100"
    expect ["cx", "cy"].map(name => tab.attribute(css(".value-dot"), name) else "")
      == ["65.78%", "66.67%"]
    expect ["y1", "y2"].map(name => tab.attribute(css(".unbilled"), name) else "") == ["80%", "75%"]

    // It's worth $374 in 126 days, on July 5.
    expect tab.has_text(
      css(".forecast"),
      "At $375 a year, repairs will pass its value in July 2027.",
    )
  })
}

test "the table ranks machines by repairs against value, with the retired apart"
    with scenarios, test_tabs {
  play(() => {
    firm = Firm()
    (second, third) = (firm.with_mower("Mower 2"), firm.with_mower("Mower 3"))
    firm.add_bill(50, "2027-01-01")
    second.start(second.estimated(200))
    second.add_bill(400, "2027-01-01")
    third.add_bill(7, "2027-01-01")
    third.add_bill(20, "2025-01-01")
    third.retire()

    tab = firm.mechanic.open_tab("/machines")
    expect tab.texts(css(".stats dd")) == ["2", "1", "$1,000", "$650"]
    expect tab.texts(css("tbody strong, tbody td:nth-child(n+3)")) == [
      "Mower 2", "Open request", "$500", "$600", "120%", "Mower 1", "No requests", "$500", "$50",
      "10%",
    ]
    expect (tab.attribute(css(".tone-bad .track span"), "style") else "").contains("100%")
    expect (tab.attribute(css(".tone-good .track span"), "style") else "").contains("10%")

    tab.click("Retired")
    expect tab.texts(css("tbody strong")) == ["Mower 3"]
    tab.click("Mower 3")
    expect tab.is_visible("This machine was retired on Mar 1, 2027.")
      and not tab.is_visible("Report trouble")
    expect tab.texts(css(".stats div:last-child > *")) == ["Repairs over its life", "$27"]
  })
}

test "a machine that has outlived its expected life has no value left" with scenarios, test_tabs {
  play(() => {
    owner = signed_in("owner")
    _ = owner.send(Server.machines.add(Details { ..mower_details(), life_years: 1 }))
    tab = owner.open_tab("/machines")
    expect tab.texts(css(".tone-bad")) == ["No value left"]
    tab.click("Mower 1")
    expect tab.is_visible("Its expected life ended in July 2025.")

    // Its life was 365 days, and the plot goes on to 30 days after day 961.
    expect tab.attribute(css(".value-line"), "points") == "0,2.6 36.83,100 100,100"
  })
}
