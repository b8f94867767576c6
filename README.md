# Fix It or Retire It

A repair desk for a landscaping firm. Workers report trouble with a machine, and see only whether it's coming back. The mechanic enters an estimate, and later the real cost, along with anything that's still wrong, which becomes a new request. The desk charts each estimate, on top of the past year's repairs, against what the machine is still worth. When the repairs come out higher, the owner is emailed, and chooses to fix it, ask for a new estimate, or retire it. They're also emailed when a real cost above its estimate leaves the repairs higher than the value. One button on their desk approves all the waiting estimates up to an amount.

The staff can give a machine a replacement quote, whose yearly cost is set beside each waiting estimate. The owner can then replace it, which retires it and puts the new one on order, and the desk tracks that order until it arrives.

## Starting it

    ADMIN_EMAIL=you@example.com ADMIN_PASSWORD='a long password' TIME_ZONE=America/Chicago stet run

Open http://127.0.0.1:8080 and sign in with those, as the owner. Add your machines and their recent bills, then invite the mechanic and the crew on the People screen. With no mail settings, each email is printed in the server's log.

`stet prove --thorough` and `stet test --thorough --scripts` run all the checks. The tests need Node 22.15 or later, and Chromium.

## What's proved, and what's only tested

NOTES.md has the rules. Here, a machine's *costs* are its past year's bills, plus its repairs that are under way, stopped or approved. The proofs are about the server and its sums, so **the pages are only tested**, including that they show the server's answers and send what was shown or typed.

These are **proved for every change that the server can make**, and checked again as each is saved:
- A repair can't start without the owner's approval if its estimate and the machine's other costs come to more than its value. Repairs that start together are weighed together.
- Only the owner can approve, and an approval never stays on an estimate that has changed.
- After a send-back, that request can't start until an owner approves an estimate for it, however often it's revised.
- A mechanic can close a request with no repair only if it has no estimate, or could start. So they can't close one that's with the owner or sent back.
- Revising an estimate stops its repair, if that's under way. Once a request has ended, its estimate can't change.
- A repair stays in the costs, at the estimate that it last started with, until it's finished or its machine is retired. It can't end in any other way, and both ways give it a bill, dated that day, for its latest estimate's work.
- If a repair is finished above its estimate, and leaves the costs above the value, the figures for the owners' email are saved with it, and never change. No other finish saves them, and nor does a retirement. Sending that email is only tested.
- A retired machine has no open requests, and stays retired. A request is retired only along with its own machine, and a retirement changes no other machine's requests.
- A request is saved under its reporter's own account, and goes through its stages in order.
- Only the owner changes a machine, its price, its expected life or a saved bill, or adds a bill other than by finishing a repair. Nobody removes a bill.
- Only staff change a quote, and never once it's ordered, unless that order is canceled.
- Only the owner places an order, cancels one or records an arrival. An order needs a retired machine that has a quote and no replacement already. An arrival ends an order, is final, and adds a new machine with no bills or requests.
- No line of history is changed or removed. Once the names that older lines show have been set aside, they never change either. That the server sets them aside at its start is only tested.
- A change to a request's bill adds a line to that request's history. What that line says is only tested.
- Nobody who signs in can change the clock's offset from UTC, which decides what day it is. That it follows TIME_ZONE is only tested.

These are **proved of today's calls**, so a call that's added later would need its own proof:
- An estimate is saved with the amount and the work that were sent. It has no approval, and can't be mistaken for an earlier one.
- An approval covers just the estimate that the owner's page sent, with its amount and its work. Sending one back approves nothing.
- Only an owner can use the desk's "Up to" button, and it never touches an estimate above the amount. It approves all that the page listed and no other, or else changes nothing. Each one that it approves was with the owner. It starts nothing, and sends no email. That it leaves out none that qualifies is only tested.
- Finishing a repair bills the amount that was sent, however high that is.
- A finish that says something is still wrong opens a request with those words, for the same machine, under the caller's account, and marked "Can't be used" just if the old one was. It leaves the machine neither "Back in service" nor "Coming back". One that says nothing changes no other request.
- Retiring and replacing send no email. They share a step that bills each amount that it's given as spent, and leaves the machine's other bills as they were. That it's given the amounts that were sent is only tested.
- Entering, revising or removing a quote changes nothing but the quotes and the history, and sends no email.
- An order is for the quote that the owner's page sent, and for no other machine. A cancellation or an arrival succeeds only for the order that it names. It's only tested that a change to the open requests refuses an order, and that a screen that's behind is refused even if the quote has been put back or ordered again.
- Only an owner enables an account. That a mechanic can't reuse a disabled person's address in some other way is only tested.
- A worker's list says "Not coming back" exactly when the machine is retired. Otherwise it says "Not known yet" if any request is waiting, "Coming back" if all that are open have started, and "Back in service" if none is open. Each report in it is their own. That it leaves none out, and what it says of a replacement, are only tested.
- When a worker lists the machines or their own, reports trouble or withdraws a report, the answer doesn't depend on any price, bill, quote or line of history, on what an estimate says, or on the owner's decision on it. It does depend on each request's stage. So a worker can tell that their report has been taken up, that work has started or stopped, and that a machine of theirs has some other open request.
- Each email about a repair has just one recipient, so that the relay can't accept it for one owner and lose it for another.

These are **proved of the functions that work them out**:
- Value falls evenly from the price to nothing, and never rises from one day to the next.
- A bill counts until it's 365 days old, and the day turns at midnight by the saved offset.
- The costs that the desk adds up equal those that a start is judged by, which are added up separately. How they're split between approved and under way is only tested.
- An estimate that the owner hasn't answered is with them exactly when it and the other costs come to more than the value, or it follows a send-back with no approval since. No quote changes that, the value or the costs.
- A machine's history reads the same whatever anyone is called now. That it shows each line's saved name and role, whatever their role is now, is only tested.
- A quote's net price is its price less the trade-in, and its yearly cost is that over its life, to the nearest cent with halves going up. The comparison names the lower of that and the repairs that it's given, and the gap.

These are **checked at run time, but not proved**: a repair has no bill until it ends, and isn't counted at its estimate afterward. A new offset is between -12 and +14 hours. A new machine replaces only one. A new line of history has its author's name and role. Only staff set someone else's name, and a new or changed name is no other account's.

These are **only tested** too:
- Only an owner gives out roles. Every rule above goes by the role that an account has.
- A machine, a quote or a bill that's entered by hand is saved as it was entered.
- No other call gives a worker a figure, a quote, the owner's decision or the words of someone else's report, and no call copies one to where they could read it. A worker who never reported a machine is told nothing of its order. Those tests play a scene twice with one secret changed, and compare the replies from every route. Neither they nor the proofs cover how long a reply takes.
- A start or a finish mails the owners just when it brings them an estimate.
- Valid calls are accepted. The history, the desk's list of overruns and the email say the right things. A race, a crash or a lost reply leaves nothing half done, such as only some of the button's approvals, or a finish without its new request.

src/ledger.tests compares the server with a plain model, over generated years of repairs, decisions, bills, prices, quotes and retirements, and the mail that they send. src/orders.tests does the same for orders and arrivals, including those from a screen that's behind. The proofs trust Stet's store, its sign-in and the server's clock.

### Where the owner's say stops
After any sequence of calls, a repair starts without approval only if it fits under the value together with all the past year's bills and all the other repairs that are under way, stopped or approved. That follows from the rules above. It doesn't cover:
- **An estimate that's too low.** On a $500 machine, a repair that starts or restarts at $50 can be billed at $450, or at any other amount. The owner only sees that afterward, as an overrun on the desk, and by email if the costs are then above the value.
- **Parts that are a year apart,** or costs that rise after an approval. That approval still stands.
- **A new request for the same work.** A send-back holds only its own request, and isn't counted as a cost. If the owner sends back $300, the work can be reported again, and that request is weighed as usual.
- **A lower estimate on a request that was never sent back.** It's weighed afresh, so the mechanic can take $900 off the owner's desk by revising it to $0, and then close it.

src/moves.tests tries every order of the mechanic's calls on three requests, at $50 and $450. It finds that the bills and the repairs that have started never pass the value by more than the overruns.

## How many reports it can take
Reports have no limit. It's the open ones that become a problem, from a few thousand. These are for one worker's reports of one machine, each of 500 characters:

| Open reports | The desk | The machine's page, or a request's | That worker's own list |
|-|-|-|-|
| 1,000 | 1 MB | 1.6 MB | half a second |
| 3,000 | 3 MB | 5 MB | 6 seconds |
| 10,000 | 10 MB | 17 MB | times out |

The downloads are before compression, and are larger for text that isn't ASCII. A machine with about 27,000 open can't be retired or replaced until some are closed, since the call that lists them is over 2 MB. If they have all started, that's about 14,000. The same limit stops the desk's button at about 27,000 estimates in one press, and it approves 20,000 in half a second. A closed report stays in its machine's history, which that machine's pages load whole.

## Reading the code
- share/worth.stet and replacing.stet have the sums, which the server and the page both use.
- src/records.stet, ledger.stet and state.stet are the saved data. src/rules.stet limits every change to it, and src/access.stet says who may see and do what.
- src/recount.stet has the rules' own sums, moves.stet starts and finishes a repair and saves an overrun's notice, with the claims that the rules' proofs rest on, and privacy.stet proves what's hidden from workers.
- src/reports.stet has the worker's calls, repairs.stet the mechanic's, and decisions.stet the owner's. quotes.stet has a machine's replacement quote, and orders.stet its order and arrival. owner_mail.stet sends the owners their email.
- src/history.stet writes and reads the history. samples/ has data that an earlier release saved, which its tests start the server on.
- site/src/ has the screens. Their tests are beside the server's, in src/.

The page uses Stet's look, data table, dialogs, toasts, tabs, menus and combobox. It leaves out extra/sortable, since a request changes lanes by an estimate or a decision, and can't be dragged. Stet's relative time can't say "just now", so a report's first minute is drawn by hand. The People screen keeps the starter's plain list, which has no columns to sort. The charts are drawn by hand, since Stet has no part for them, and they print their figures in place of tooltips, which a phone can't show.

## Putting it online
Stet's pages are experimental, and `stet doc KNOWN.pages` lists their known bugs.

For a hosting service, run `stet release --verify --target x86_64-linux-gnu` and then `stet deploy docker`, which adds a Dockerfile and out/backup. Ship everything in out/, and give it these settings. `stet doc DEPLOY BACKUPS` has the rest.
- HOST=0.0.0.0 serves other machines, and PORT is 8080 by default. HOSTS lists the names that people call it by, separated by commas, such as notes.example.com or a router's nas.lan or nas.fritz.box. The server refuses any other, apart from an address or a local name such as localhost.
- STET_BEHIND_PROXY=https says that a proxy in front of it handles TLS. With no proxy, as on a local network, set it to `none`. Passwords and cookies then travel unencrypted.
- DATA is the folder that it saves in, which has to be on a disk that lasts. After the first start, set DATA_THERE=1, so that it won't start empty if that disk is missing. Back it up with `out/backup --from FOLDER --to NEW_FOLDER`, and never with cp.
- ADMIN_EMAIL and ADMIN_PASSWORD add the first owner. Use an address that's yours, since its mail can reset the password. If no owner can sign in, a new address adds another. Any owner can demote or disable the others.
- TIME_ZONE is the firm's, such as America/Chicago, and says when each day begins. It's UTC by default.
- SMTP is the mail relay's HOST:PORT, and SMTP_LOGIN is user:password@HOST if it needs a login. MAIL_FROM is the sender's address, and SITE_URL is where a mail's links lead.
