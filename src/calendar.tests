import server/saved_state
import server/scenarios { wait }
import ../share/worth { day }
import ./account { signed_in }
import ./firm { Firm }
import ./fleet
import ./main { play, play_in }

test "the day still turns at the firm's midnight once summer time has begun" with scenarios {
  play(() => {
    firm = Firm()
    wait(24h * 14 + 19h + 30m)  // It's 04:30 UTC on March 16, and 11:30 p.m. in Chicago.
    expect firm.file().today == day("2027-03-15")
    wait(1h)
    expect firm.file().today == day("2027-03-16")
  })
}

test "the day doesn't turn early when the clocks go back at midnight" with scenarios {
  play_in("America/Santiago", () => {
    machine_id = Firm().machine_id
    wait(24h * 33 + 18h + 30m)  // It's 11:30 p.m. on April 3 for the second time.
    expect signed_in("owner").send(Server.fleet.file(machine_id)).today == day("2027-04-03")
  })
}

test "the date is the firm's own in the hours around each change of its clocks" with scenarios {
  set_time_limit(2m)

  // Between them, these change before midnight, at it and after it, and by half an hour.
  name = each(
    "America/Chicago",
    "Atlantic/Azores",
    "America/Nuuk",
    "Africa/Cairo",
    "Asia/Beirut",
    "Australia/Lord_Howe",
  )
  local = tzdata.load(name) else panic("it's a zone")
  first = day("2027-03-01").start_of_day() + 9h
  moments = List
    .filled_by(365 * 48, i => first + 15m + 30m * i)
    .filter(at => local.offset_at(at - 3h).seconds != local.offset_at(at + 1h).seconds)
  expect moments.size == 16
  play_in(name, () => {
    machine_id = Firm().machine_id
    var now = first, owner = signed_in("owner")
    for at in moments {
      wait(at - now, jumps: 4)
      if at - now > 24h { owner = signed_in("owner") }
      now = at
      expect owner.send(Server.fleet.file(machine_id)).today == local.to_local(at).date
    }
  })
}

test "each time zone's offset can be saved, in winter and in summer" {
  for name in tzdata.names() {
    local = tzdata.load(name) else panic("it's listed")
    for date in ["2027-01-15", "2027-07-15"] {
      var db = state.shop_with(), tx = saved_state.fake_tx("", day(date).start_of_day())
      before = copy db
      set_offset(edit db, tx, local)
      saved_state.run_rules(before, db, edit tx)
      expect tx.broken_rule is none and db.date_at(tx.now) == local.to_local(tx.now).date
    }
  }
}
