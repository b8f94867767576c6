# Notes

## Open questions
There are none.

## Rules that always hold
### Who may see and do what
- **A worker** reports trouble with any machine in service, and may withdraw their own report until the mechanic estimates or closes it. They see their own reports, whether each of those machines is coming back, and whether its replacement is on order or has arrived. They never see a price, a value, an estimate, a bill, a quote, the owner's decision on an estimate, or anyone else's report. Until a quote is ordered, they can't tell that there is one.
- **A mechanic** also sees every machine, request and figure. They enter estimates, start repairs, enter real costs, close requests that need no repair, enter, revise and remove replacement quotes, and invite or disable workers.
- **The owner** can do all of that. Only the owner approves an estimate, alone or with others, or sends it back, closes a request that's with the owner or sent back, adds, edits or retires a machine, orders a replacement, cancels one or records its arrival, records or corrects a bill by hand, gives out roles, and enables anyone.
- **Anyone else** sees only the sign-in form. People join by invitation.
- **Nobody** gets a new or changed name that another account has, ignoring case and spaces at the ends. Invited and disabled accounts count. Names that are already saved stay, and the server can always add an owner at its start, who is called "Owner".

### Repairs
1. A repair that takes the past year's costs above the machine's remaining value can't start without the owner's approval. That's judged on the day it starts.
2. A repair starts without approval only if it fits within the value together with the past year's bills and every other started, stopped or approved repair. An approved estimate counts until it's revised, sent back or closed. A repair that has started counts at what it last started with, until it's billed. A stopped one counts once, at the greater of that and its approved estimate. A real cost above its estimate isn't counted until it's billed.
3. An approval covers only the estimate that the owner was shown. Any new estimate, even a lower one, begins with no approval. An approval doesn't lapse when other costs rise.
4. After a send-back, that request can't start, or be closed by a mechanic, until an owner approves an estimate for it. Until then every later estimate on it is with the owner, whatever its amount. After that approval, a revision is weighed as usual.
5. An estimate can't change while its repair is under way, or afterward.
6. A repair is finished only after it has started, and always with a bill for the amount entered, dated that day. Once it has started, its only other end is a retirement, which saves what was spent on it as a bill, dated that day, for its latest estimate's work. That bill is no overrun, and sends no email. A request that has ended never reopens, and none is ever deleted or reworded.
7. Retiring a machine closes all its open requests together, and no other machine's. Nothing else closes a request as retired. A retired machine never has an open request, and stays retired.
8. Nobody but the owner can change a price, an expected life or a saved bill, since those decide what needs approval.
9. A report is saved under the account of whoever made it.
10. A machine's history is only ever added to, and a line reads the same ever after, whoever changes their name or role. It shows the name and the role that its author had at the time. One from before lines kept those shows no role, and the name that its author had when that release first started.
11. Nobody who signs in can change which day it is. Only the server sets the offset from UTC, from TIME_ZONE, to between -12 and +14 hours.
12. A real cost is saved at once. If it's above its estimate, and the machine's costs with that bill are above its value, each active owner gets one email of their own, with the figures as they were at the finish. A restart or a relay that's down doesn't lose it. Bills that are recorded or corrected by hand send none.

### Replacements
13. A machine has at most one quote, with a trade-in from $0 up to its price. A quote sends no email, and never changes a value, a cost, an approval or whether an estimate needs the owner.
14. Only an owner orders a replacement, and only at the quote that they were shown. A machine that's in service is retired with the order, together or not at all.
15. A machine has at most one replacement, on order or arrived, and only once it's retired. Its quote can't change while it's on order, or after arrival.
16. An order ends once, by a cancellation or an arrival, and ordering again makes a new one. An arrival adds a machine with no bills or requests, and can't be undone.

### Approving the small ones
17. The desk's button approves each estimate that's with the owner and is at or under the amount in "Up to", and no other. Each goes by its own amount, however many its machine has.
18. Its approvals are saved together or not at all. Each is an ordinary one, with its own line of history under that owner's name. It starts nothing, and sends no email.
19. It approves nothing if those estimates aren't just the ones that the button counted, as when one has been entered, revised or decided since. The owner then has to look again (rule 3).
20. Each card that's waiting for an owner shows its current estimate's work in full, apart from the trouble.

### Finishing with something still wrong
21. Unless "Still wrong" is blank, a finish opens a new request for that machine with those words, reported by whoever finished it. It's marked "Can't be used" if the old one was, and is otherwise an ordinary request, with a report's limits.
22. A finish, its bill and its new request are saved together or not at all. No worker reads "Back in service" until that request has ended.

## Other rules that you'd notice
- A worker's machines are those that they have reported. Machines aren't assigned to people.
- A stopped repair can't be closed as needing no repair, even by the owner. To give one up, the mechanic revises it to what was spent, starts it, and finishes it with what's left to fix in "Still wrong".
- Work that was closed by a retirement before the desk asked what was spent has no bill, unless the owner records one by hand.
- Value falls by the same amount each day, from the price on the day of purchase to nothing at the end of the expected life. It's rounded down to the cent.
- The past year is the 365 days that end today.
- Costs that exactly equal the value don't need the owner.
- Amounts are US dollars, up to $1,000,000. An expected life is 1 to 30 whole years.
- An estimate is weighed afresh each time that it's shown, so it can move to the owner, or away from them, as days pass and other costs change. A revised one that was never sent back is weighed afresh too, so a mechanic can revise $900 to $0 and then close the request.
- The screens show approved money apart from what's under way. A stopped repair is shown as approved if its approved estimate is the greater, and otherwise as under way.
- Each owner gets an email of their own when an estimate that needs them is entered, and at 7 each morning while any is waiting. They also get it, once, when starting or finishing a repair brings them any estimate that wasn't with them just before, whether or not there's an overrun's email too. One that comes to them by an approval, a bill by hand, a change to a machine or a passing day is on the desk at once, and in the next of those emails.
- An overrun's email is for those who are active owners at the finish, and is dropped for one who is demoted or disabled before it goes out. It's tried until the relay takes it. If the server stops just as the relay does, it's sent again under the same Message-ID.
- The owner can send back any estimate that hasn't started, even one that they had approved, and can approve one that they sent back.
- "Up to" begins at $50 each time the desk is opened, even by a reload or Back. It and its button are there only for an owner, while an estimate is with them. The button gives the count and the total, and can't be pressed if no estimate qualifies or the amount isn't valid.
- That button goes by what's with the owner just before it's pressed. An estimate that its approvals push over the value comes to the owner afterward, and isn't approved with them.
- A change in a machine's value or other costs refuses an approval from a request's page. It refuses the desk's button only if it changes which estimates qualify. If someone else changes those while the desk is open, the next press is stopped once, even though the button has caught up.
- A worker sees "Not known yet" until every open request for the machine has started, then "Coming back", and "Back in service" once none is open. A retired machine is "Not coming back". Under each are their latest report of it and any others of theirs that are still open.
- Under "Not coming back", a worker reads "A replacement is on order", and after arrival "Replaced by" with the new machine's current name, even once that one is retired too. A worker whose only report of it was withdrawn isn't shown the machine.
- The form that closes a machine's last open request with no repair warns that workers will be told it's back in service. So does the form that finishes it, while "Still wrong" is blank. Each goes by the requests on the screen, which follows other people's changes.
- Only the owner withdraws an invitation that has been disabled, since its address could then be invited again. A mechanic can still invite the same person at another address.
- A correction of a request's bill, even for work cut short, is a line in that request's history as well as the machine's. Corrections from before that rule, and those of bills recorded by hand, are only in the machine's.
- Outside the history, people go by their current names, as in a request's "Reported by".
- A change to a machine's name, kind or model adds no line to its history.
- A name is free again once its account takes another, or its invitation is withdrawn. That includes "Owner". Names that only look alike, such as "0wner", count as different.
- Machines in service have different names, ignoring case. A retired machine's name can be used again.
- A purchase or a bill can't be dated in the future, and a bill that's entered by hand can't be dated before the purchase. A bill is never removed, but can be corrected to $0, even if the purchase's date has since been moved past it.
- In each lane of the desk, machines that can't be used come first, and then the oldest requests. An overrun is listed for 30 days.
- A quote's net price is its price less the trade-in. Its yearly cost is that over its life, to the nearest cent, with halves going up. Its model may be blank, as a machine's may.
- An estimate that's waiting to start or restart is compared with the quote, even one that's approved or sent back. The repairs in that comparison are those that are weighed against the value, so they include the other started, stopped and approved ones.
- When repairs with an estimate are above the value, a request's page says "Repairs have passed its value" if they're lower than the quote's yearly cost, and otherwise "Fixing it has stopped making sense". That follows an amount as it's typed, and holds while the repair is under way, though the quote isn't shown then.
- A quote that's revised and then put back has still changed, so an owner who saw it before has to look again. Saving it as it is changes nothing.
- On a request's page, "Retire it" and "Replace it" are offered only while its estimate waits for the owner or is sent back. They're on the machine's page too.
- The desk lists the orders in the order that they were placed, each dated by the firm's time zone.
- A replacement's value falls from the full price that's entered at its arrival, whatever the quote and the trade-in were.
- A report that's under a minute old was made "just now".
