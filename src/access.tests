import calls { Edit }
import server/access_test { Customer }
import server/scenarios { anonymous }
import server/two_worlds
import ./account { joined, signed_in }
import ./firm { Firm, mower_details }
import ./main { play }
import ./people { invited }
import ./machines

// This fails if a user can see or change what's another's, or use what's only for staff. It finds
// each export by itself. What's meant for everyone is listed here.
test "each route keeps users apart" with scenarios {
  set_time_limit(5m)
  access_test.run(play, set_up_users, [
    :shared("/_calls/account/join"),
    :shared("/_calls/reset/*"),
    :shared("/_calls/machines/in_service"),
    :shared_input("/_calls/reports/add", "machine_id"),
  ])
}

// The test above lets a `:shared` route send anything. This one plays a scene twice, changing only
// a secret, and fails if any route then sends an outsider something different.
test "only staff can tell what a worker's email address is" with scenarios {
  set_time_limit(5m)
  two_worlds.run(play, worlds => {
    (owner, (bo, _)) = (signed_in("owner"), invited("bo"))
    _ = worlds.secretly_either(
      owner: owner,
      outsiders: [bo, anonymous()],
      () => owner.post_call(Server.people.invite("Ann", "ann@example.com", :worker)),
      () => owner.post_call(Server.people.invite("Ann", "amy@example.com", :worker)),
    )

    _ = bo.post_call(Server.machines.update("any", Edit.of(mower_details(), mower_details())))
  })
}

// List what a lower role may use after `except`, so that a route that's added later is refused too.
const only_for_staff = """
  /_calls/* except /_calls/account/* /_calls/reset/* /_calls/session /_calls/sign_out /_calls/changes
  /_calls/machines/in_service /_calls/reports/*
  """

const only_for_owners = """
  /_calls/people/* /_calls/machines/* /_calls/decisions/* /_calls/bills/* except /_calls/machines/in_service
  /_calls/people/list /_calls/people/invite /_calls/people/withdraw
  /_calls/people/set_disabled
  """

// This is called for each of two users, on one server. If the test can't make an export work, it
// prints a line to add here, and a release waits for that.
fn set_up_users(name: Str) -> Customer {
  (user, signed_out, owner) = (joined(name), joined("old-{name}"), signed_in("owner"))
  expect signed_out.post("/_calls/sign_out", "").status() == 204
  ((mechanic, _), (leaver, leaver_id)) =
    (invited("mechanic-{name}", :mechanic), invited("left-{name}", :mechanic))
  mower = owner.send(Server.machines.add(mower_details("Mower of {name}")))
  make_each_call(Firm { owner, mechanic, worker: user, mower }, name)
  Customer {
    people: [user],
    staff: [copy owner, copy mechanic],  // They may see every user's data.
    staff_only: [only_for_staff],
    refused: [(signed_out, "/_calls/account/me"), (mechanic, only_for_owners)],
    leavers: [(leaver, owner.new_call(Server.people.set_disabled(leaver_id, true)))],
  }
}

// The test learns from these how to make the calls whose arguments have to agree with saved rows.
fn make_each_call(firm: Firm, name: Str) {
  details = mower_details("Mower of {name}")
  _ = firm.owner.send(Server.machines.update(firm.mower, Edit.of(details, details)))
  id = firm.estimated(600, trouble: "Trouble of {name}")
  firm.send_back(id)
  firm.approve(id)
  firm.add_bill(50, "2027-01-01", work: "Bill of {name}")
  _ = firm.owner.send(firm.correction(60))
  Firm { ..firm, mower: firm.add_mower("Wreck of {name}") }.retire()
}
