// Emails the owners the list of estimates that are waiting for them. That happens when one is
// entered, and again each morning, since an estimate can also come to need them as the value falls.
import error
import smtp
import zone { Zone }
import server/backend { Tx }
import server/jobs as queues
import server/mail
import server/members { Member }
import ../share/money { dollars }
import ./access
import ./desk
import ./jobs { Job }
import ./mail_settings
import ./state { database }

// A reminder holds one owner's id, so that each owner's mail is retried by itself. The list is made
// when the mail is sent, so it's never stale.
data Reminders {}

Reminders is queues.Queue { name = "reminders" }

const morning_hour = 7

pub fn remind_owners(edit tx: Tx) {
  owners = tx.members.list().items.filter(is_active_owner)
  for owner in owners { Reminders {}.add(edit tx, owner.id, owner.id) }
}

fn is_active_owner(member: Member) -> Bool {
  access.is_owner(member.role) and not member.disabled and not member.invited
}

// These two run until the server stops.
pub fn send_reminders() {
  Reminders {}.run_calls(database, :one_peer, job => send(job.value))
}

pub fn remind_each_morning(local: Zone) {
  queues.daily(database, "morning", local, (_, tx) => remind_owners(edit tx), hour: morning_hour)
}

fn send(owner_id: Str) {
  owner = database.members().get(owner_id) else return
  if not is_active_owner(owner) { return }
  waiting = waiting_jobs(owner.role) catch refusal { fail error.other("{refusal.kind.name}") }
  if waiting.is_empty() { return }

  mailer = mail_settings.mailer()
  address = smtp.Address.parse_international(owner.name)
    else fail queues.give_up(error.other("an owner's address isn't valid"))
  message = smtp.Mail {
    sender: smtp.Mailbox { name: "Fix It or Retire It", address: mailer.sender },
    to: [smtp.Mailbox { name: "", address }],
    subject: "{waiting.size.with_noun("repair needs", "repairs need")} your decision",
    text: waiting.map(job => describe(job)).join("\n\n"),
  }

  with mail.Transport = mailer.relay { queues.require_sent(mail.try_send("", message)) }
}

fn waiting_jobs(rank: Int) -> List<Job> {
  db = database.state()
  desk.open_jobs(db, rank, db.date_at(Clock.now())).filter(job => job.case.status is :with_owner)
}

fn describe(job: Job) -> Text {
  quote = job.case.quote else panic("only an estimate waits for the owner")
  balance = job.case.balance
  link: Href = "{mail_settings.site_url()}/requests/{job.id}"
  var text: Text = """
    {job.machine.name} is worth {dollars(balance.value)}.
    An estimate of {dollars(quote.amount)} takes its past year's repairs to {dollars(balance.costs() + quote.amount)}.
    """
  if quote.is_resubmitted {
    text += "\nAn earlier estimate was sent back, so this one needs your approval, whatever its amount."
  }

  "{text}\n{link}"
}
