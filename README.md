# Fix It or Retire It

This is a repair desk for a landscaping firm, which tells the owner when fixing a machine has stopped making sense.

Workers report trouble with a machine, and see only whether it's coming back. The mechanic enters an estimate, and later the real cost. The desk sets each estimate, on top of the past year's repairs, against what the machine is still worth. When the repairs come out higher, the repair can't start. The owner is emailed, and approves it, asks for a new estimate, or retires the machine. If the staff have entered a quote for a replacement, the owner can order that, and the desk tracks it until it arrives.

## Trying it

Start the server from this folder. It saves its data in data/, and these steps expect that to be new.

    ADMIN_EMAIL=you@example.com ADMIN_PASSWORD='a long password' TIME_ZONE=America/Chicago stet run

The owner can do everyone's work, so one account is enough. This mower has outlived its expected life, so the figures are the same on any day.

1. Open http://127.0.0.1:8080, and sign in with that address and password.
2. Press **Add a machine**. Enter the name Mower 1, a purchase price of 1200, April 1, 2020 as the day it was bought, and an expected life of 5 years. Press **Add machine**. Its page shows a price of $1,200, and $0 of value left.
3. Press **Report trouble**, enter "It stalls", and press **Send report**.
4. On the desk, open the request under "To estimate". Enter 180 for parts and labor, and "New carburetor" for the work. Press **Save the estimate**.
5. The request is now "With the owner", and can't start. Its page says "Fixing it has stopped making sense" and "Repairs come out $180 higher than the machine is worth." The server's log has your email, which says "Mower 1 is worth $0. An estimate of $180 takes its past year's repairs to $180."
6. Press **Fix it: approve $180**, and the request is "Approved". You could have pressed **Send it back** or **Retire it** instead.
7. Press **Start the repair**, enter a real cost of 165, and press **Finish the repair**. Press **See the machine**, whose past year's repairs are now $165.

For real use, add your machines and their recent bills, and invite the mechanic and the crew on the People screen.

With no mail settings, `stet run` prints each email in the server's log. The built server doesn't do that when it's started without `stet run`. It refuses an invitation instead, with "This site can't send email yet.", and logs that the owners' emails have failed. Give it the mail settings under "Putting it online", or set SMTP=log to have it print them.

## What's proved, and what's only tested

`stet prove --thorough` and `stet test --thorough --scripts` run all the checks. The tests need Node 22.15 or later, and Chromium.

NOTES.md has the rules in full, and this is a summary of how they're checked. A machine's *costs* are its bills from the 365 days that end today, plus its repairs that are under way, stopped or approved. The proofs are about the server and its sums, and they trust Stet's store, its sign-in and the server's clock.

These are **proved for every change that the server can make**, and checked again as each is saved:
- **Starting.** A repair can't start without the owner's approval if its estimate and the machine's other costs come to more than its value, or if it was sent back and hasn't been approved since. A mechanic can't close such a request either. Repairs that start together are weighed together.
- **Approving.** Only the owner approves, and an approval never stays on an estimate that has changed.
- **Billing.** A repair that has started stays in the costs until it's finished or its machine is retired, and both give it a bill. A finish that's above its estimate, and leaves the costs above the value, saves the figures for the owners' email.
- **Retiring.** A retired machine has no open requests, and stays retired. A retirement changes no other machine's requests.
- **Replacing.** Only staff change a quote, and not while it's on order or after arrival. Only the owner places or ends an order, and a machine has one replacement at most.
- **Records.** Only the owner changes a machine or a saved bill, or adds a bill by hand. No request, bill or line of history is ever removed, and no line is changed. A report is saved under its reporter's own account. Nobody who signs in can change which day it is.

These are **proved of today's calls and sums**, so a call that's added later would need its own proof:
- **Amounts.** An estimate and a real cost are saved at the amount that was sent. An approval or an order is for just the estimate or the quote that the owner's page sent.
- **The "Up to" button.** It approves all the estimates that the page listed, or none. Each was with the owner, and at or under the amount. That it leaves out none that qualifies is only tested.
- **Workers.** A worker's list says "Not coming back" of a retired machine. Otherwise it says "Back in service" if no request is open, "Coming back" if all that are open are under way, and "Not known yet" if some other is open. A finish with something still wrong opens a new request.
- **Privacy.** When a worker lists the machines or their own, reports trouble or withdraws a report, the answer doesn't depend on any price, bill or quote, on what an estimate says, or on the owner's verdict. It does depend on each request's stage, so they can tell that a report has been taken up, that work has started or stopped, and that a machine of theirs has some other open request.
- **Sums.** Value falls evenly from the price to nothing. The costs that the desk adds up equal those that a start is judged by, and no quote changes whether an estimate needs the owner. A quote's net price is its price less the trade-in, and its yearly cost is that over its life, to the nearest cent with halves going up.

These are **checked on every save, but not proved**: a repair has no bill until it ends, and isn't counted at its estimate afterward. A new machine replaces only one. A new line of history has its author's name and role. Only staff set someone else's name, and a new or changed name is no other account's.

Take everything else as **only tested**, and above all these:
- The pages show the server's answers, and send what was shown or typed.
- Each email is sent when it's due. It says the right things, and so do the history and the desk's list of overruns.
- Only an owner gives out roles. Every rule above goes by the role that an account has.
- A machine, a quote, a bill by hand and the amounts spent before a retirement are saved as they were entered.
- No other call gives a worker a figure, a quote, a verdict or the words of someone else's report. Neither those tests nor the proofs cover how long a reply takes.
- Valid calls are accepted, and a race, a crash or a lost reply leaves nothing half done.

The tests also compare the server with two plain models, over generated years of repairs and generated steps toward a replacement. `stet prove --list-claims` lists every claim, including those that this summary leaves out.

### Where the owner's say stops
After any sequence of calls, a repair starts without approval only if it fits under the value together with all the past year's bills and all the other repairs that are under way, stopped or approved. That follows from the rules above. It doesn't cover:
- **An estimate that's too low.** On a $500 machine, a repair that starts or restarts at $50 can be billed at $450, or at any other amount. The owner only sees that afterward, as an overrun on the desk, and by email if the costs are then above the value.
- **Parts that are a year apart,** or costs that rise after an approval. That approval still stands.
- **A new request for the same work.** A send-back holds only its own request, and isn't counted as a cost. If the owner sends back $300, the work can be reported again, and that request is weighed as usual.
- **A lower estimate on a request that was never sent back.** It's weighed afresh, so the mechanic can take $900 off the owner's desk by revising it to $0, and then close it.

src/moves.tests tries every order of the mechanic's calls on three requests, at $50 and $450. It finds that the bills and the repairs that have started never pass the value by more than the overruns.

## How many reports it can take
Reports have no limit. It's the open ones that become a problem, from a few thousand. These are for one worker's reports of one machine, each of 500 characters:

| Open reports | The desk | The machine's page, or a request's | That worker's own list |
|-|-|-|-|
| 1,000 | 1 MB | 1.6 MB | half a second |
| 3,000 | 3 MB | 5 MB | 6 seconds |
| 10,000 | 10 MB | 17 MB | times out |

The downloads are before compression, and are larger for text that isn't ASCII. A machine with about 27,000 open can't be retired or replaced until some are closed, since the call that lists them is over 2 MB. If they have all started, that's about 14,000. The same limit stops the desk's button at about 27,000 estimates in one press, and it approves 20,000 in half a second. A closed report stays in its machine's history, which that machine's pages load whole.

## Reading the code
In the code, a repair has an *estimate*, and a replacement has a *quote*, whose figures are its *terms*. A repair that has *begun* is under way or stopped.

- **The sums** are in share/worth.stet and replacing.stet, which the server and the page both use.
- **The saved data** is in src/records.stet, ledger.stet and state.stet, and books.stet reads its private tables. moves.stet changes requests and their ledger together, to start a repair, finish one or retire a machine.
- **The rules** that limit every change are listed by subject in src/rules.stet, and each subject's functions are in src/rules/. They go by the sums in recount.stet. A claim that a rule's proof needs has a comment that names that rule's function.
- **Who may see and do what** is in src/access.stet, and privacy.stet proves what's hidden from workers.
- **The calls** are in src/reports.stet for a worker, and repairs.stet and quotes.stet for the mechanic. The owner's are in verdicts.stet, small_estimates.stet, retirements.stet, orders.stet, machines.stet and bills.stet. The staff's screens read desk.stet, jobs.stet and fleet.stet.
- **The history** is written and read by src/history.stet, and owner_mail.stet sends the owners their email.
- **The screens** are in site/src/.
- **The tests** are beside the server's code, in src/, even those of the screens. They share the helpers in firm.tests, account.tests, people.tests, screens.tests and races.tests. model.tests has the model of the whole server, and orders.tests that of a replacement. state.tests breaks each rule on purpose, and history.tests starts the server on samples/, which an earlier release saved.

The page uses Stet's look, data table, dialogs, toasts, tabs, menus and combobox. It leaves out extra/sortable, since a request changes lanes by an estimate or a decision, and can't be dragged. Stet's relative time can't say "just now", so a report's first minute is drawn by hand. The People screen keeps the starter's plain list, which has no columns to sort. The charts are drawn by hand, since Stet has no part for them, and they print their figures in place of tooltips, which a phone can't show.

## Putting it online
Stet's pages are experimental, and `stet doc KNOWN.pages` lists their known bugs.

For a hosting service, run `stet release --verify --target x86_64-linux-gnu` and then `stet deploy docker`, which adds a Dockerfile and out/backup. Ship everything in out/, and give it these settings. `stet doc DEPLOY BACKUPS` has the rest.
- HOST=0.0.0.0 serves other machines, and PORT is 8080 by default. HOSTS lists the names that people call it by, separated by commas, such as notes.example.com or a router's nas.lan or nas.fritz.box. The server refuses any other, apart from an address or a local name such as localhost.
- STET_BEHIND_PROXY=https says that a proxy in front of it handles TLS. With no proxy, as on a local network, set it to `none`. Passwords and cookies then travel unencrypted.
- DATA is the folder that it saves in, which has to be on a disk that lasts. After the first start, set DATA_THERE=1, so that it won't start empty if that disk is missing. Back it up with `out/backup --from FOLDER --to NEW_FOLDER`, and never with cp.
- ADMIN_EMAIL and ADMIN_PASSWORD add the first owner. Use an address that's yours, since its mail can reset the password. If no owner can sign in, a new address adds another. Any owner can demote or disable the others.
- TIME_ZONE is the firm's, such as America/Chicago, and says when each day begins. It's UTC by default.
- SMTP is the mail relay's HOST:PORT, and SMTP_LOGIN is user:password@HOST if it needs a login. MAIL_FROM is the sender's address, and SITE_URL is where a mail's links lead.
