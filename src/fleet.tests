import test_tabs { css }
import server/scenarios { wait }
import ./account { signed_in }
import ./firm { Firm }
import ./main { play }

test "the owner adds a machine, mends a mistake, and sees its value" with scenarios, test_tabs {
  play(() => {
    tab = signed_in("owner").open_tab("/machines")
    expect tab.is_visible("There are no machines yet.")
    tab.click("Add a machine")
    tab.type("Name", "Blower 1")
    tab.type("Kind", "Blower")
    tab.type("Purchase price", "730")
    tab.type("Bought on", "2028-03-01")
    tab.type("Expected life in years", "2")
    tab.click("Add machine")
    expect tab.is_visible("The day it was bought can't be in the future.")

    tab.type("Bought on", "2026-03-01")
    tab.click("Add machine")
    expect tab.texts(css(".stats dd"))[..4]
      == ["$730", "Bought Mar 1, 2026", "$365.49", "Expected to last 2 years"]  // 366 of 731 days

    tab.click("Edit")
    tab.type("Expected life in years", "1")
    tab.click("Save")
    expect tab.texts(css(".stats dd"))[2] == "$0"
  })
}

test "the table shows each day's value, and offers a mechanic no changes"
    with scenarios, test_tabs {
  play(() => {
    firm = Firm()
    wait(48h)
    tab = firm.mechanic.open_tab("/machines")
    expect tab.texts(css("tbody td"))[1..4] == ["Mower", "$1,461", "$498"]
    expect not tab.is_visible("Add a machine")
    tab.click("Mower 1")
    expect tab.is_visible("$498") and not tab.is_visible("Edit")
  })
}

test "a worker who opens the machines is told that they're for the staff"
    with scenarios, test_tabs {
  play(() => {
    firm = Firm()
    tab = firm.worker.open_tab(each("/machines", "/machines/{firm.mower}"))
    expect tab.is_visible("That's only for the mechanic and the owner.")
  })
}
