import test_tabs { css }
import server/scenarios { TestClient, anonymous, checkpoint }
import ../share/roles { Role }
import ./account { mailed_code, signed_in }
import ./main { play }
import ./people
import ./reset

// Returns someone whom the owner has invited, and their account's id.
pub fn invited(name: Str, role: Role = :worker) -> (TestClient, Text) {
  (owner, since) = (signed_in("owner"), checkpoint())
  owner.send(Server.people.invite(name, "{name}@example.com", role))
  anonymous().send(Server.reset.set_password(mailed_code(name, since), "a-password"))
  (signed_in(name), id_of(owner, name))
}

pub fn id_of(staff: TestClient, name: Str) -> Text {
  everyone = staff.send(Server.people.list())
  copy (everyone.first_where(it => it.email == "{name}@example.com") else panic("not listed")).id
}

test "an owner invites someone as a mechanic, demotes them, and disables them"
    with scenarios, test_tabs {
  play(() => {
    (office, since) = (signed_in("owner").open_tab("/account"), checkpoint())
    office.click("People")
    office.type("Their name", "ann")
    office.type("Their email", "ann@example.com")
    office.type("Their role", "mechanic")
    office.click("Invite")
    anonymous().send(Server.reset.set_password(mailed_code("ann", since), "a-password"))

    ann = signed_in("ann")
    expect ann.send(Server.people.list()).size == 2
    office.click("Change ann@example.com")
    office.click("Make worker")
    expect ann.send(Server.people.list()) fails e and e.kind is :forbidden
    office.click("Change ann@example.com")
    office.click("Disable")
    expect ann.send(Server.people.list()) fails e and e.kind is :signed_out
  })
}

test "a mechanic can't give a role, or change their equals or an owner" with scenarios {
  play(() => {
    ((ann, _), _) = (invited("ann", :mechanic), invited("bo", :mechanic))
    inviting = Server.people.invite("cy", "cy@example.com", :mechanic)
    expect ann.send(inviting) fails e and e.kind is :forbidden
    for person in ann.send(Server.people.list()) {
      expect ann.send(Server.people.set_disabled(person.id, true)) fails e and e.kind is :forbidden
    }
  })
}

test "an owner can disable another, even the first, but not themselves" with scenarios {
  play(() => {
    ((ann, ann_id), first) = (invited("ann", :owner), signed_in("owner"))
    ann.send(Server.people.set_disabled(id_of(ann, "owner"), true))
    expect first.send(Server.people.list()) fails e and e.kind is :signed_out
    expect ann.send(Server.people.set_disabled(ann_id, true)) fails e and e.kind is :forbidden
  })
}

test "only the owner enables someone, whoever disabled them" with scenarios, test_tabs {
  play(() => {
    (owner, (mechanic, _)) = (signed_in("owner"), invited("mo", :mechanic))
    ((_, ana), (_, wes)) = (invited("ana"), invited("wes"))
    owner.send(Server.people.set_disabled(ana, true))
    shop = mechanic.open_tab("/people")
    shop.click("Change wes@example.com")
    shop.click("Disable")
    expect shop.texts(css(".badge.danger")) == ["Disabled", "Disabled"]

    office = owner.open_tab("/people")
    for (name, id) in [("ana", copy ana), ("wes", copy wes)] {
      expect mechanic.send(Server.people.set_disabled(id, false)) fails e and e.kind is :forbidden
      expect shop.is_disabled("Change {name}@example.com")
      office.click("Change {name}@example.com")
      office.click("Enable")
      expect signed_in(name).send(Server.account.me()).name == name
    }
  })
}

test "a mechanic can't get round that by withdrawing a disabled invitation, and inviting again"
    with scenarios {
  play(() => {
    (owner, (mechanic, _)) = (signed_in("owner"), invited("mo", :mechanic))
    inviting = Server.people.invite("ana", "ana@example.com", :worker)
    mechanic.send(inviting)
    ana = id_of(owner, "ana")
    owner.send(Server.people.set_disabled(ana, true))
    expect mechanic.send(inviting) fails _
    expect mechanic.send(Server.people.withdraw(ana)) fails e and e.kind is :forbidden
    owner.send(Server.people.withdraw(ana))
    mechanic.send(inviting)
  })
}

type Attempt = enable | disable | withdraw | invite | give_role | send_link

test "no calls of a mechanic's free the address of someone who is disabled" with scenarios {
  set_time_limit(2m)
  play(() => {
    (owner, (mechanic, _)) = (signed_in("owner"), invited("mo", :mechanic))
    inviting = Server.people.invite("ana", "ana@example.com", :worker)
    if each(true, false) { _ = invited("ana") } else { owner.send(inviting) }
    ana = id_of(owner, "ana")
    owner.send(Server.people.set_disabled(ana, true))
    for attempt in [each(Attempt.all), each(Attempt.all)] {
      _ = mechanic.post_call(match attempt {
        :enable | :disable => Server.people.set_disabled(ana, attempt is :disable)
        :withdraw => Server.people.withdraw(ana)
        :invite => Server.people.invite("Ana B", "ANA@example.com", :worker)
        :give_role => Server.people.set_role(ana, :worker)
        :send_link => Server.reset.send_link("ana@example.com")
      })

      hers =
        owner.send(Server.people.list()).filter(it => it.email.lower_ascii() == "ana@example.com")
      expect hers.map(it => it.is_disabled) == [true]
    }
  })
}
