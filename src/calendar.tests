import server/scenarios { wait }
import ../share/worth { day }
import ./firm { Firm }
import ./fleet
import ./main { play }

test "the day still turns at the firm's midnight once summer time has begun" with scenarios {
  play(() => {
    firm = Firm()
    wait(24h * 14 + 19h + 30m)  // It's 04:30 UTC on March 16, and 11:30 p.m. in Chicago.
    expect firm.owner.send(Server.fleet.file(firm.mower)).today == day("2027-03-15")
    wait(1h)
    expect firm.owner.send(Server.fleet.file(firm.mower)).today == day("2027-03-16")
  })
}
