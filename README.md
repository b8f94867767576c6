# Fix It or Retire It

A repair desk for a landscaping firm. Workers report trouble with a machine, and see only whether it's coming back. The mechanic enters an estimate, and later the real cost. The desk charts each estimate, on top of the past year's repairs, against what the machine is still worth. When the repairs come out higher, the owner is emailed, and chooses to fix it, ask for a new estimate, or retire it.

## Starting it

    ADMIN_EMAIL=you@example.com ADMIN_PASSWORD='a long password' TIME_ZONE=America/Chicago stet run

Open http://127.0.0.1:8080 and sign in with those, as the owner. Add your machines and their recent bills, then invite the mechanic and the crew on the People screen. With no mail settings, each email is printed in the server's log.

`stet prove --thorough` and `stet test --thorough --scripts` run all the checks. The tests need Node 22.15 or later, and Chromium.

## What's proved, and what's only tested

NOTES.md has the rules. These are **proved for every change that the server can make**, and checked again as each is saved:
- A repair can't start without the owner's approval if its estimate takes the machine's costs above its value. One that the owner sent back can't start at all. Adding up those costs and finding today's date are only tested.
- Only the owner can approve, and an approval never stays on an estimate that has changed. That the estimate is the one on the owner's screen is checked on every call, and tested.
- An estimate can't change while its repair is under way, or afterward.
- A retired machine has no open requests, and stays retired.
- A request is made in its reporter's own name, goes through its stages in order, and is finished only with a bill. That the bill has the amount that was entered is only tested.
- Only the owner changes a machine, its price or its expected life.
- No line of history is changed or removed. That each action adds one is only tested.

These are **proved of the functions that work them out**. That the screens are given their answers is only tested.
- Value falls evenly from the price to nothing, and never rises from one day to the next.
- A bill is recent until it's 365 days old.
- An estimate that the owner hasn't answered is with them exactly when the repairs come out higher than the value.
- Once part of a job has started, the rest needs the owner that day just when the whole job would have.
- A machine is "coming back" only if all its open repairs have started, and "not coming back" exactly when it's retired.

These are **checked on every change, but not proved**: the repairs under way are just those that are counted, two that start together are weighed together, and only the owner changes a saved bill.

Prices, estimates, bills and history are in private tables. The compiler checks that the two queries which list a worker's machines never open them. That no other call gives them away is **only tested**, as are the pages, the charts, the email, and what happens in races, crashes and lost replies. The proofs trust Stet's store and its sign-in.

## Reading the code
- share/worth.stet has the sums, which the server and the page both use.
- src/records.stet, ledger.stet and state.stet are the saved data. src/rules.stet limits every change to it, and src/access.stet says who may see and do what.
- src/reports.stet has the worker's calls, repairs.stet the mechanic's, and decisions.stet the owner's.
- site/src/ has the screens. Their tests are beside the server's, in src/.

The page uses Stet's look, data table, dialogs, toasts, tabs, menus and combobox. It leaves out extra/sortable, since a request changes lanes by an estimate or a decision, and can't be dragged. The People screen keeps the starter's plain list, which has no columns to sort. The charts are drawn by hand, since Stet has no part for them, and they print their figures in place of tooltips, which a phone can't show.

## Putting it online
Stet's pages are experimental, and `stet doc KNOWN.pages` lists their known bugs.

For a hosting service, run `stet release --verify --target x86_64-linux-gnu` and then `stet deploy docker`, which adds a Dockerfile and out/backup. Ship everything in out/, and give it these settings. `stet doc DEPLOY BACKUPS` has the rest.
- HOST=0.0.0.0 serves other machines, and PORT is 8080 by default. HOSTS lists the names that people call it by, separated by commas, such as notes.example.com or a router's nas.lan or nas.fritz.box. The server refuses any other, apart from an address or a local name such as localhost.
- STET_BEHIND_PROXY=https says that a proxy in front of it handles TLS. With no proxy, as on a local network, set it to `none`. Passwords and cookies then travel unencrypted.
- DATA is the folder that it saves in, which has to be on a disk that lasts. After the first start, set DATA_THERE=1, so that it won't start empty if that disk is missing. Back it up with `out/backup --from FOLDER --to NEW_FOLDER`, and never with cp.
- ADMIN_EMAIL and ADMIN_PASSWORD add the first owner. Use an address that's yours, since its mail can reset the password. If no owner can sign in, a new address adds another. Any owner can demote or disable the others.
- TIME_ZONE is the firm's, such as America/Chicago, and says when each day begins. It's UTC by default.
- SMTP is the mail relay's HOST:PORT, and SMTP_LOGIN is user:password@HOST if it needs a login. MAIL_FROM is the sender's address, and SITE_URL is where a mail's links lead.
