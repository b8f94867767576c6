// The owners' email. Each job is for one owner, so that each owner's mail is retried by itself.
import error
import json { Json }
import smtp
import zone { Zone }
import server/backend { Tx }
import server/jobs as queues
import server/mail
import server/members { Member }
import ../share/money { dollars }
import ../share/replacing { ReplacementQuote }
import ./access
import ./desk
import ./jobs { Job }
import ./mail_settings
import ./records { Notice }
import ./state { database }

fn is_active_owner(member: Member) -> Bool {
  access.is_owner(member.role) and not member.disabled and not member.invited
}

fn active_owners(tx: Tx) -> List<Member> { tx.members.list().items.filter(is_active_owner) }

// Someone who was demoted or disabled while their mail was waiting isn't sent the figures.
fn recipient(owner_id: Str) -> Member? {
  owner = try database.members().get(owner_id)
  if is_active_owner(owner) { owner } else { none }
}

// `key` lets a mailbox drop a repeat, so it's only for a mail that's the same at every try.
fn send(owner: Member, subject: Str, text: Str, key: Str = "") {
  mailer = mail_settings.mailer()
  address = smtp.Address.parse_international(owner.name)
    else fail queues.give_up(error.other("an owner's address isn't valid"))
  message = smtp.Mail {
    sender: smtp.Mailbox { name: "Fix It or Retire It", address: mailer.sender },
    to: [smtp.Mailbox { name: "", address }],
    subject,
    text,
  }

  with mail.Transport = mailer.relay { queues.require_sent(mail.try_send(key, message)) }
}

fn link_to(request_id: Str) -> Href { "{mail_settings.site_url()}/requests/{request_id}" }

// ## The estimates that are with the owner

// The list is sent when one is entered, or is brought to the owner by a start or a finish. It's
// sent again each morning, since an estimate can also come to need them as the value falls. A
// reminder holds an owner's id. The list is made when the mail is sent, so it's never stale.
data Reminders {}

Reminders is queues.Queue { name = "reminders" }

const morning_hour = 7

pub fn remind_owners(edit tx: Tx) {
  for owner in active_owners(tx) { Reminders {}.add(edit tx, owner.id, owner.id) }
}

// The sets are the requests that were with the owner just before a change, and just after it.
pub fn remind_of_any_new(edit tx: Tx, before: Set<Text>, after: Set<Text>) {
  if after.any(id => not before.has(id)) { remind_owners(edit tx) }
}

// These two run until the server stops.
pub fn send_reminders() {
  Reminders {}.run_calls(database, :one_peer, job => send_reminder(job.value))
}

pub fn remind_each_morning(local: Zone) {
  queues.daily(database, "morning", local, (_, tx) => remind_owners(edit tx), hour: morning_hour)
}

fn send_reminder(owner_id: Str) {
  owner = recipient(owner_id) else return
  listed = jobs_with_owner(owner.role) catch refusal { fail error.other("{refusal.kind.name}") }
  if listed.is_empty() { return }
  subject: Text = "{listed.size.with_noun("repair needs", "repairs need")} your decision"
  send(owner, subject, listed.map(((job, terms)) => describe(job, terms)).join("\n\n"))
}

// Gives each with the terms of its machine's quote.
fn jobs_with_owner(rank: Int) -> List<(Job, ReplacementQuote?)> {
  (db, books) = (database.state(), access.books(rank))
  desk.open_jobs(db, rank, db.date_at(Clock.now()))
    .filter(job => job.case.status is :with_owner)
    .map(job => (copy job, db.quote(books, job.machine.id)?.terms))
}

fn describe(job: Job, terms: ReplacementQuote?) -> Text {
  estimate = job.case.estimate else panic("only an estimate waits for the owner")
  balance = job.case.balance
  repairs = balance.costs() + estimate.amount
  var text: Text = """
    {job.machine.name} is worth {dollars(balance.value)}.
    An estimate of {dollars(estimate.amount)} takes its past year's repairs to {dollars(repairs)}.
    """
  if estimate.is_resubmitted {
    text += "\nAn earlier estimate was sent back, so this one needs your approval, whatever its amount."
  }

  if terms is some(quoted) {
    text += "\nThe replacement quote is {quoted.title()}, at a net price of {dollars(quoted.net_price())} and a yearly cost of {dollars(quoted.yearly_cost())}."
    text += "\n{quoted.compare(repairs).words()}."
  }

  "{text}\n{link_to(job.id)}"
}

// ## Overruns

// The figures stay in the request's notice, which is private.
data Delivery { owner_id: Text, request_id: Text }

Delivery is Json { is_saved = true }

data Overruns {}

Overruns is queues.Queue {
  name = "overruns"
  Value = Delivery
}

pub fn tell_of_overrun(edit tx: Tx, request_id: Str) {
  for owner in active_owners(tx) {
    Overruns {}.add(edit tx, owner.id, Delivery { owner_id: owner.id, request_id })
  }
}

// Runs until the server stops. No later mail would make up for one of these, so none is given up.
pub fn send_overruns() {
  Overruns {}.run_calls(
    database,
    :one_peer,
    job => send_overrun(job.value, job.idempotency_key),
    options: queues.Options { give_up: :not_ever },
  )
}

fn send_overrun(delivery: Delivery, key: Str) {
  owner = recipient(delivery.owner_id) else return
  books = access.books(owner.role) catch refusal { fail error.other("{refusal.kind.name}") }
  Notice { machine_name, estimate, cost, costs, value } = database.state()
      .notice(books, delivery.request_id)
    else panic("a notice is saved with its mail")
  text: Text = """
    A repair of {machine_name} was estimated at {dollars(estimate)}, and cost {dollars(cost)}.
    That took its past year's repairs, with any that had started or were approved, to {dollars(costs)}.
    It was worth {dollars(value)}.
    {link_to(delivery.request_id)}
    """
  send(owner, "A repair cost more than its estimate", text, key: key)
}
