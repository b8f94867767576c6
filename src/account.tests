// Scenes get their users from `joined` and `signed_in`, or with their ids from people.tests.
import calls { Edit }
import test_tabs { BrowserTab, css, open_tab }
import server/scenarios {
  Checkpoint, TestClient, anonymous, as_user, becomes_true, checkpoint, kill, last_as_reply, start,
  wait,
}
import ../share/roles { Role }
import ./firm { Firm }
import ./main { play }
import ./people { id_of, invited }
import ./races { is_saved, race }

// `Server.FILE.NAME(…)` makes the call that the page would. A client's `send` sends it and returns
// the result, or fails as it would on the page. `post_call` returns the whole reply.
pub fn joined(name: Str, role: Role = :worker) -> TestClient { invited(name, role).0 }

// Returns the code in the newest mail to them, which starts with a link that ends in it.
pub fn mailed_code(name: Str, since: Checkpoint) -> Text {
  to_them: Text = "MAIL {name.lower_ascii()}@example.com"
  expect becomes_true(20s, () => not since.outgoing_calls(to_them).is_empty())
  line = copy last_as_reply(since.outgoing_calls(to_them)).body.lines()[0]
  Text(line.cut('#').1 else panic("the mail has no link"))
}

// The settings in `play` add an owner, who is `signed_in("owner")`.
pub fn signed_in(name: Str) -> TestClient {
  signing_in = Server.account.sign_in("{name}@example.com", "a-password")
  as_user(name).with_login(anonymous().post_call(signing_in))
}

pub fn sign_in_by_form(tab: BrowserTab, name: Str, password: Str) {
  tab.type("Email", "{name}@example.com")
  tab.type("Password", password)
  tab.click("Sign in")
}

test "signing in takes the right password, which its owner can change" with scenarios, test_tabs {
  play(() => {
    (_, tab) = (joined("ann"), open_tab("/"))
    expect not tab.has_text(css("body"), "no owner yet")
    sign_in_by_form(tab, "ann", "a-wrong-one")
    expect tab.is_visible("Those details don't match an account.")
    sign_in_by_form(tab, "ann", "a-password")
    tab.visit("/account")
    tab.type("Current password", "a-password")
    tab.type("New password", "another-password")
    tab.click("Change password")
    expect tab.is_visible("Your password has been changed.")
  })
}

test "a stranger who tries to join is told to get an invitation, and is sent no mail"
    with scenarios {
  play(() => {
    since = checkpoint()
    codes: List<Text?> = [none, "", "k7qm-2x9d-ht4b"]
    for code in codes {
      joining = Server.account.join("bo", "bo@example.com", "a-password", code)
      expect anonymous().send(joining) fails e
        and e.kind is :forbidden
        and e.message == "You need an invitation to join."
    }

    expect anonymous().send(Server.account.sign_in("bo@example.com", "a-password")) fails _
    wait(1m)
    expect since.outgoing_calls("MAIL").is_empty()
  })
}

test "the first owner gives their own name" with scenarios, test_tabs {
  play(() => {
    tab = signed_in("owner").open_tab("/account")
    tab.type("Your name", "Dana")
    tab.click("Change name")
    expect tab.has_text(css(".account"), "Dana")
  })
}

const name_is_taken = "Someone else already has that name."

test "nobody takes another account's name, by renaming or by inviting" with scenarios, test_tabs {
  play(() => {
    (_, (wes, _)) = (invited("mo", :mechanic), invited("wes"))
    phone = wes.open_tab("/account")
    phone.type("Your name", " owner ")
    phone.click("Change name")
    expect phone.is_visible(name_is_taken) and wes.send(Server.account.me()).name == "wes"
    phone.type("Your name", "WES")
    phone.click("Change name")
    expect wes.send(Server.account.me()).name == "WES"

    (office, since) = (signed_in("owner").open_tab("/people"), checkpoint())
    office.type("Their name", "Mo")
    office.type("Their email", "ana@example.com")
    office.click("Invite")
    wait(1m)
    expect office.is_visible(name_is_taken) and since.outgoing_calls("MAIL").is_empty()
    expect office.count(css(".list li")) == 3

    for sent in 1..=2 {
      office.type("Their name", "Ana")
      office.type("Their email", "ana@example.com")
      office.click("Invite")
      wait(5m)
      expect since.outgoing_calls("MAIL ana@example.com").size == sent
    }
  })
}

pub fn take_name(person: TestClient, name: UserName) {
  _ = person.send(Server.account.rename(Edit.of(person.send(Server.account.me()).name, name)))
}

test "a name is taken however it's spelled, and even by someone invited or disabled"
    with scenarios {
  set_time_limit(2m)
  play(() => {
    (owner, (wes, _), (left, left_id)) = (signed_in("owner"), invited("wes"), invited("left"))
    take_name(left, "Zoë Ray")
    owner.send(Server.people.set_disabled(left_id, true))
    owner.send(Server.people.invite("Élan", "elan@example.com", :worker))
    owner.send(Server.people.invite("Cy", "cy@example.com", :worker))

    (name, is_taken) = each(
      ("Owner", true),
      ("ZOË RAY", true),
      ("Zoe\u{308} Ray", true),
      ("\u{a0}élan\t", true),
      ("Zoe Ray", false),
      ("left", false),
      ("Owners", false),
    )
    reply = match each(0..3) {
      0 => wes.post_call(Server.account.rename(Edit.of("wes", name)))
      1 => owner.post_call(Server.people.invite(name, "new@example.com", :worker))
      else => owner.post_call(Server.people.invite(name, "cy@example.com", :worker))
    }

    expect reply.contains(name_is_taken) == is_taken and (reply.status() == 200) != is_taken
  })
}

test "a withdrawn invitation frees its name, which an old request then shows outside its history"
    with scenarios, test_tabs {
  play(() => {
    firm = Firm()
    firm.mechanic.send(Server.people.invite("Kim", "kim@example.com", :worker))
    id = firm.report()
    expect take_name(firm.worker, "Kim") fails e and e.message == name_is_taken

    firm.mechanic.send(Server.people.withdraw(id_of(firm.mechanic, "kim")))
    take_name(firm.worker, "Kim")
    tab = firm.mechanic.open_tab("/requests/{id}")
    expect tab.has_text(css(".trouble"), "Reported by Kim")
    expect tab.texts(css(".history p")) == ["wes (worker) reported “It stalls”"]
  })
}

test "of two people who take one name at once, just one gets it" with scenarios {
  play(() => {
    (ann, bo) = (joined("ann"), joined("bo"))
    replies = race([
      ann.new_call(Server.account.rename(Edit.of("ann", "Sam"))),
      bo.new_call(Server.account.rename(Edit.of("bo", "sam"))),
    ])

    expect replies.count(is_saved) == 1
    expect replies.count(reply => reply.contains(name_is_taken)) == 1
  })
}

test "the server adds an owner whose name is taken, and both can keep that name" with scenarios {
  play(() => {
    _ = signed_in("owner")
    kill()
    start(["ADMIN_EMAIL=second@example.com"])
    second = signed_in("second")
    expect second.send(Server.people.list()).map(person => copy person.name) == ["Owner", "Owner"]
    take_name(second, "Owner")
    take_name(second, "Dana")
    expect take_name(second, "Owner") fails e and e.message == name_is_taken
  })
}
