// Mower 1 is worth $500 when a scene begins, and loses $1 a day.
import test_tabs { BrowserTab, css }
import server/scenarios { becomes_true, checkpoint, kill, start, wait }
import ../share/money { Amount }
import ./account { signed_in }
import ./firm { Firm, mails_to }
import ./main { play }
import ./records { Work }

with scenarios, test_tabs

fn lane(tab: BrowserTab, title: Str) -> List<Text> {
  tab.texts(css("[aria-label='{title}'] h2 .badge, [aria-label='{title}'] .typed"))
}

test "a new owner is shown where to begin" {
  play(() => {
    tab = signed_in("owner").open_tab("/")
    expect tab.address() == "/desk" and tab.is_visible("Set up your desk")
    expect tab.is_visible("There are no open requests.")
  })
}

test "each open request is in the lane for its next step, with stopped machines first" {
  play(() => {
    firm = Firm()
    _ = (firm.repaired(40, 40), firm.report("Rattles"))
    for trouble in ["Dead", "Seized"] { _ = firm.report(trouble, is_down: true) }

    firm.send_back(firm.estimated(700, "Leaks"))
    other = firm.with_mower("Mower 2")
    _ = (other.estimated(20, "Dull"), firm.estimated(900, "Smokes"))
    firm.start(firm.estimated(60, "Flat"))
    firm.approve(firm.estimated(800, "Knocks"))

    tab = firm.owner.open_tab("/desk")
    expect tab.is_visible("8 open requests, 1 machine out of action")
    expect lane(tab, "To estimate") == ["4", "Dead", "Seized", "Rattles", "Leaks"]
    expect lane(tab, "Ready to start") == ["2", "Dull", "Knocks"]
    expect lane(tab, "Under way") == ["1", "Flat"]
    expect tab.texts(css(".lane .amount")) == ["$700", "$20", "$800", "$60"]
    expect tab.texts(css(".with-owner .typed, .with-owner strong"))
      == ["$900", "Smokes", "$500", "$1,800"]
  })
}

test "a request reaches the owner's open desk when another repair uses up its room" {
  play(() => {
    firm = Firm()
    (first, _) = (firm.estimated(300, "Leaks"), firm.estimated(300, "Smokes"))
    tab = firm.owner.open_tab("/desk")
    expect tab.count(css(".with-owner")) == 0
    firm.start(first)
    expect becomes_true(15s, () => tab.texts(css(".with-owner .typed")) == ["Smokes"])
  })
}

test "a repair that cost more than its estimate is listed for 30 days" {
  play(() => {
    firm = Firm()
    _ = (firm.repaired(50, 50), firm.repaired(50, 40), firm.repaired(100, 650))
    firm.add_bill(30, "2027-03-01")
    tab = firm.owner.open_tab("/desk")
    expect tab.texts(css(".overruns small, .overruns .badge"))
      == ["Estimated at $100, and cost $650 on Mar 1", "$550 over"]

    tab.close()
    wait(24h * 29)
    other = firm.with_mower("Mower 2")
    _ = other.repaired(10, 15)
    expect firm.desk().overruns.map(it => it.cost) == [15, 650]
    wait(24h)
    owner = signed_in("owner")  // A session lasts 30 days too.
    expect owner.send(Server.desk.overview()).overruns.map(it => it.cost) == [15]
  })
}

// ## Approving the small ones

fn button(tab: BrowserTab) -> List<Text> { tab.texts(css(".small-ones button")) }
fn with_owner(tab: BrowserTab) -> List<Text> { tab.texts(css(".with-owner .typed")) }

// Gives the trimmer, which has A, B and C, and C's id. Mower 1 has D.
fn four_estimates() -> (Firm, Text) {
  firm = Firm()
  firm.add_bill(415, "2027-01-01")
  trimmer = firm.with_trimmer()
  _ = (trimmer.estimated(4, "A"), trimmer.estimated(50, "B"))
  c = trimmer.estimated(50.01, "C")
  _ = firm.estimated(320, "D")
  (trimmer, c)
}

test "the button approves the estimates at or under $50, each as usual, and mails nobody" {
  play(() => {
    (trimmer, c) = four_estimates()
    wait(1m)
    (since, earlier) = (checkpoint(), trimmer.file().history)
    tab = trimmer.owner.open_tab("/desk")
    tab.click("Approve 2 estimates, $54")
    expect lane(tab, "Ready to start") == ["2", "A", "B"] and with_owner(tab) == ["C", "D"]
    expect lane(tab, "Under way") == ["0"] and tab.is_disabled("Approve 0 estimates, $0")
    expect trimmer.file().history[2..] == earlier

    tab.visit("/machines/{trimmer.machine_id}")
    expect tab.texts(css(".history p"))[..2]
      == ["Owner (owner) approved the estimate of $50", "Owner (owner) approved the estimate of $4"]
    tab.visit("/requests/{c}")
    expect tab.is_visible("Approved $54") and trimmer.total_on_page(c) == "$104.01"
    wait(1m)
    expect since.outgoing_calls("MAIL").is_empty()

    kill()
    start([])
    expect trimmer.file().jobs.map(job => job.case.status) == [:approved, :approved, :with_owner]
  })
}

test "the button follows the amount, and can't be pressed if that's too low or isn't valid" {
  play(() => {
    tab = four_estimates().0.owner.open_tab("/desk")
    for refused in ["3.99", "0", "-1", "1000000.01", "", "4.001", "four"] {
      for enough in ["320", "1000000"] {
        tab.type("Up to", enough)
        expect tab.is_enabled("Approve 4 estimates, $424.01")
      }

      tab.type("Up to", refused)
      expect tab.is_disabled("Approve 0 estimates, $0")
      expect tab.is_visible("Enter an amount from $0 to $1,000,000.") != (refused is "3.99" | "0")
    }

    tab.type("Up to", "4")
    tab.click("Approve 1 estimate, $4")
    expect with_owner(tab) == ["B", "C", "D"] and tab.value("Up to") == "4"
    tab.type("Up to", "60")
    tab.click("Approve 2 estimates, $100.01")
    expect with_owner(tab) == ["D"]
  })
}

test "the amount is $50 each time that the desk is opened" {
  play(() => {
    tab = four_estimates().0.owner.open_tab("/desk")
    expect tab.value("Up to") == "50.00"
    tab.type("Up to", "320")
    wait(5s)
    match each(0..3) {
      0 => tab.reload()
      1 => {
        tab.click("Machines")
        tab.back()
      }
      else => {
        tab.click("Machines")
        tab.click("Desk")
      }
    }

    wait(5s)
    expect tab.value("Up to") == "50.00" and button(tab) == ["Approve 2 estimates, $54"]
    expect tab.texts(css("#notices")).is_empty()
  })
}

test "the button leaves alone an estimate that's within the value" {
  play(() => {
    firm = Firm()
    firm.add_bill(415, "2027-01-01")
    (_, e) = (firm.with_trimmer().estimated(4, "A"), firm.estimated(30, "E"))
    firm.owner.open_tab("/desk").click("Approve 1 estimate, $4")
    expect firm.case(e).status is :within_value and firm.balance().approved == 0
  })
}

test "the button takes a new estimate after a send-back or a stop, and not one that's sent back" {
  play(() => {
    firm = Firm().with_trimmer()
    (a, b, c) = (firm.estimated(20, "A"), firm.estimated(80, "B"), firm.estimated(10, "C"))
    for id in [a, b] { firm.send_back(id) }
    firm.estimate(b, 25)
    firm.approve(c)
    firm.start(c)
    firm.estimate(c, 30)
    firm.owner.open_tab("/desk").click("Approve 2 estimates, $55")
    expect firm.balance().approved == 55 and firm.balance().begun == 0
    for id in [b, c] { firm.start(id) }
    expect firm.case(a).status is :sent_back
  })
}

test "only an owner has the field and the button, and only while an estimate is with them" {
  play(() => {
    firm = Firm()
    _ = firm.estimated(4, "Within value")
    tab = firm.owner.open_tab("/desk")
    expect not tab.is_visible("Up to") and button(tab).is_empty()

    trimmer = firm.with_trimmer()
    _ = trimmer.estimated(4, "A")
    (shop, crew) = (firm.mechanic.open_tab("/desk"), firm.worker.open_tab("/"))
    expect with_owner(shop) == ["A"] and not shop.is_visible("Up to") and button(shop).is_empty()
    expect crew.texts(css(".outlook strong")) == ["Not known yet", "Not known yet"]

    expect becomes_true(15s, () => button(tab) == ["Approve 1 estimate, $4"])
    tab.click("Approve 1 estimate, $4")
    crew.reload()
    expect crew.texts(css(".outlook strong")) == ["Not known yet", "Not known yet"]
    expect not tab.is_visible("Up to") and button(tab).is_empty()
  })
}

test "the button takes a free repair, and one that the desk has moved to the front" {
  play(() => {
    firm = Firm()
    firm.add_bill(600, "2027-01-01")
    _ = firm.estimated(0, "Rattles")
    firm.estimate(firm.report("Dead", is_down: true), 0)
    tab = firm.owner.open_tab("/desk")
    tab.type("Up to", "0")
    tab.click("Approve 2 estimates, $0")
    expect lane(tab, "Ready to start") == ["2", "Dead", "Rattles"]
  })
}

test "a press is stopped once if the estimates have just changed under the button" {
  play(() => {
    firm = Firm().with_trimmer()
    (_, b) = (firm.estimated(4, "A"), firm.estimated(20, "B"))
    tab = firm.owner.open_tab("/desk")
    firm.estimate(b, 45)
    expect becomes_true(15s, () => button(tab) == ["Approve 2 estimates, $49"])
    tab.click("Approve 2 estimates, $49")
    expect tab.has_text(css("#notices"), "changed") and firm.balance().approved == 0
    tab.click("Approve 2 estimates, $49")
    expect firm.balance().approved == 49
  })
}

test "one press approves 200 estimates on 40 machines, and leaves no mail for the morning" {
  set_time_limit(5m)
  play(() => {
    firm = Firm()
    for number in 0..40 {
      trimmer = firm.with_trimmer("Trimmer {number}")
      for _ in 0..5 { _ = trimmer.estimated(4) }
    }

    wait(10m)
    (since, tab) = (checkpoint(), firm.owner.open_tab("/desk"))
    tab.click("Approve 200 estimates, $800")
    expect lane(tab, "Ready to start")[0] == "200"
    expect not tab.is_visible("Up to") and button(tab).is_empty()
    tab.close()
    wait(30h)
    expect mails_to("owner", since).is_empty()
  })
}

// ## The work that waits for an owner

test "a card shows its estimate's work, and follows a revision at the same amount" {
  play(() => {
    firm = Firm().with_trimmer()
    id = firm.estimated(4, "Will not start")
    tab = firm.owner.open_tab("/desk")
    expect tab.is_visible("Will not start") and tab.is_visible("New carburetor")

    firm.estimate(id, 4, work: "Remove the guard")
    expect becomes_true(15s, () => tab.is_visible("Remove the guard"))
    expect not tab.screen().contains("New carburetor")
    tab.click("Approve 1 estimate, $4")
    expect tab.has_text(css("#notices"), "changed") and firm.case(id).status is :with_owner
    tab.click("Approve 1 estimate, $4")
    expect firm.case(id).status is :approved
  })
}

type WayToOwner = over_value | pushed_over | after_send_back | after_stop | after_approval

// Gives a request for a new mower, whose estimate has come to the owner in this way.
fn brought_by(way: WayToOwner, firm: Firm, work: Work) -> Text {
  mower = firm.with_mower(way.name)
  id = mower.estimated(if way is :after_approval { 600 } else { 300 }, "Trouble {way.name}")
  match way {
    :over_value => mower.add_bill(300, "2027-01-01")
    :after_send_back => mower.send_back(id)
    :after_stop => mower.start(id)
    :after_approval => mower.approve(id)
    :pushed_over => {}
  }

  amount: Amount = if way is :after_stop | :after_approval { 600 } else { 300 }
  firm.estimate(id, amount, work: work)
  if way is :pushed_over { mower.start(mower.estimated(300)) }
  id
}

type WorkLength = Int where 20 <= it <= 200

test "all the work that the button approves was on the desk, however it came to the owner" (
  length: WorkLength,
) {
  set_time_limit(2m)
  play(() => {
    firm = Firm()
    ids = WayToOwner.all.map(way => brought_by(way, firm, way.name.pad_end(length, '.')))
    (office, shop) = (firm.owner.open_tab("/desk"), firm.mechanic.open_tab("/desk"))
    shown = office.texts(css(".with-owner .work span"))
    expect shop.texts(css(".with-owner .work span")) == shown
    expect with_owner(office) == WayToOwner.all.map(way => Text("Trouble {way.name}"))

    office.type("Up to", "600")
    office.click("Approve 5 estimates, $2,100")
    approved = ids.map(id => firm.case(id)).filter(case => case.status is :approved)
    expect approved.size == 5 and approved.filter_map(case => case.estimate?.work) == shown
  })
}

test "the longest work can be read in full on a phone, below the trouble" {
  set_time_limit(2m)
  play(() => {
    firm = Firm().with_trimmer()
    id = firm.report("It stalls. ".repeat(45))
    work: Work = each("W".repeat(200), "Weld the deck, then ".repeat(10))
    firm.estimate(id, 4, work: work)
    tab = firm.owner.open_tab("/desk")
    tab.resize(320, 1100)
    expect tab.texts(css(".work span")) == [work.trim()]
    expect not tab.overflows_horizontally(css("html"))

    [trouble, words, panel] = [".job-card .typed", ".work span", ".work"].map(
      part => tab.bounding_box(css(part))
    ) else panic("there are three")
    expect trouble.y + trouble.height < panel.y
    expect words.x + words.width <= panel.x + panel.width
    expect words.y + words.height <= panel.y + panel.height
  })
}
