// Scenes get their users from `joined`, `signed_in` and `join_by_form`, and from people.tests.
import calls { Edit }
import tasks
import test_tabs { BrowserTab, css, open_tab }
import server/scenarios {
  Checkpoint, Reply, TestClient, anonymous, as_user, becomes_true, checkpoint, kill, last_as_reply,
  start, wait,
}
import ./firm { Firm }
import ./main { play }
import ./people { id_of, invited }
import ./races { is_saved, race }

// `Server.FILE.NAME(…)` makes the call that the page would. A client's `send` sends it and returns
// the result, or fails as it would on the page. `post_call` returns the whole reply.
pub fn joined(name: Str) -> TestClient {
  if not anyone_may_join { return invited(name).0 }
  since = checkpoint()
  _ = post_join(name, none)
  as_user(name).with_login(post_join(name, mailed_code(name, since)))
}

fn post_join(name: Str, code: Text?) -> Reply {
  anonymous().post_call(Server.account.join(name, "{name}@example.com", "a-password", code))
}

// Returns the code in the newest mail to them, which starts with that or with a link that ends in
// it.
pub fn mailed_code(name: Str, since: Checkpoint) -> Text {
  to_them: Text = "MAIL {name.lower_ascii()}@example.com"
  expect becomes_true(20s, () => not since.outgoing_calls(to_them).is_empty())
  line = copy last_as_reply(since.outgoing_calls(to_them)).body.lines()[0]
  Text(line.cut('#').1 else line)
}

// The settings in `play` add an owner, who is `signed_in("owner")`.
pub fn signed_in(name: Str) -> TestClient {
  signing_in = Server.account.sign_in("{name}@example.com", "a-password")
  as_user(name).with_login(anonymous().post_call(signing_in))
}

pub fn join_by_form(tab: BrowserTab, name: Str) {
  if not anyone_may_join {
    _ = invited(name)
    return sign_in_by_form(tab, name, "a-password")
  }

  tab.click("Create an account")
  tab.type("Email", "{name}@example.com")
  tab.type("Name", name)
  tab.type("Password", "a-password")
  since = checkpoint()
  tab.click("Join")
  tab.type("Code", mailed_code(name, since))
  tab.click("Join")
}

pub fn sign_in_by_form(tab: BrowserTab, name: Str, password: Str) {
  tab.type("Email", "{name}@example.com")
  tab.type("Password", password)
  tab.click("Sign in")
}

test "signing in takes the right password, which its owner can change" with scenarios, test_tabs {
  play(() => {
    (_, tab) = (joined("ann"), open_tab("/"))
    expect not tab.has_text(css("body"), "no owner yet")
    sign_in_by_form(tab, "ann", "a-wrong-one")
    expect tab.is_visible("Those details don't match an account.")
    sign_in_by_form(tab, "ann", "a-password")
    tab.visit("/account")
    tab.type("Current password", "a-password")
    tab.type("New password", "another-password")
    tab.click("Change password")
    expect tab.is_visible("Your password has been changed.")
  })
}

test "nobody joins without the code that was mailed to their address" with scenarios {
  play(() => {
    since = checkpoint()
    _ = post_join("ann", none)
    code = if anyone_may_join { mailed_code("ann", since) } else { "" }
    refusal = if anyone_may_join { "That code is wrong" } else { "You need an invitation" }
    expect post_join("bo", code).contains(refusal)
    expect anonymous().send(Server.account.sign_in("bo@example.com", "a-password")) fails _
  })
}

test "the first owner gives their own name" with scenarios, test_tabs {
  play(() => {
    tab = signed_in("owner").open_tab("/account")
    tab.type("Your name", "Dana")
    tab.click("Change name")
    expect tab.has_text(css(".account"), "Dana")
  })
}

const name_is_taken = "Someone else already has that name."

test "nobody takes another account's name, by renaming or by inviting" with scenarios, test_tabs {
  play(() => {
    (_, (wes, _)) = (invited("mo", :mechanic), invited("wes"))
    phone = wes.open_tab("/account")
    phone.type("Your name", " owner ")
    phone.click("Change name")
    expect phone.is_visible(name_is_taken) and wes.send(Server.account.me()).name == "wes"
    phone.type("Your name", "WES")
    phone.click("Change name")
    expect wes.send(Server.account.me()).name == "WES"

    (office, since) = (signed_in("owner").open_tab("/people"), checkpoint())
    office.type("Their name", "Mo")
    office.type("Their email", "ana@example.com")
    office.click("Invite")
    wait(1m)
    expect office.is_visible(name_is_taken) and since.outgoing_calls("MAIL").is_empty()
    expect office.count(css(".list li")) == 3

    for sent in 1..=2 {
      office.type("Their name", "Ana")
      office.type("Their email", "ana@example.com")
      office.click("Invite")
      wait(5m)
      expect since.outgoing_calls("MAIL ana@example.com").size == sent
    }
  })
}

pub fn take_name(person: TestClient, name: UserName) {
  _ = person.send(Server.account.rename(Edit.of(person.send(Server.account.me()).name, name)))
}

test "a name is taken however it's spelled, and even by someone invited or disabled"
    with scenarios {
  set_time_limit(2m)
  play(() => {
    (owner, (wes, _), (left, left_id)) = (signed_in("owner"), invited("wes"), invited("left"))
    take_name(left, "Zoë Ray")
    owner.send(Server.people.set_disabled(left_id, true))
    owner.send(Server.people.invite("Élan", "elan@example.com", :worker))
    owner.send(Server.people.invite("Cy", "cy@example.com", :worker))

    (name, is_taken) = each(
      ("Owner", true),
      ("ZOË RAY", true),
      ("Zoe\u{308} Ray", true),
      ("\u{a0}élan\t", true),
      ("Zoe Ray", false),
      ("left", false),
      ("Owners", false),
    )
    reply = match each(0..3) {
      0 => wes.post_call(Server.account.rename(Edit.of("wes", name)))
      1 => owner.post_call(Server.people.invite(name, "new@example.com", :worker))
      else => owner.post_call(Server.people.invite(name, "cy@example.com", :worker))
    }

    expect reply.contains(name_is_taken) == is_taken and (reply.status() == 200) != is_taken
  })
}

test "a withdrawn invitation frees its name, which an old request then shows outside its history"
    with scenarios, test_tabs {
  play(() => {
    firm = Firm()
    firm.mechanic.send(Server.people.invite("Kim", "kim@example.com", :worker))
    id = firm.report()
    expect take_name(firm.worker, "Kim") fails e and e.message == name_is_taken

    firm.mechanic.send(Server.people.withdraw(id_of(firm.mechanic, "kim")))
    take_name(firm.worker, "Kim")
    tab = firm.mechanic.open_tab("/requests/{id}")
    expect tab.has_text(css(".trouble"), "Reported by Kim")
    expect tab.texts(css(".history p")) == ["wes (worker) reported “It stalls”"]
  })
}

test "of two people who take one name at once, just one gets it" with scenarios {
  play(() => {
    (ann, bo) = (joined("ann"), joined("bo"))
    replies = race([
      ann.new_call(Server.account.rename(Edit.of("ann", "Sam"))),
      bo.new_call(Server.account.rename(Edit.of("bo", "sam"))),
    ])

    expect replies.count(is_saved) == 1
    expect replies.count(reply => reply.contains(name_is_taken)) == 1
  })
}

test "the server adds an owner whose name is taken, and both can keep that name" with scenarios {
  play(() => {
    _ = signed_in("owner")
    kill()
    start(["ADMIN_EMAIL=second@example.com"])
    second = signed_in("second")
    expect second.send(Server.people.list()).map(person => copy person.name) == ["Owner", "Owner"]
    take_name(second, "Owner")
    take_name(second, "Dana")
    expect take_name(second, "Owner") fails e and e.message == name_is_taken
  })
}
