# Notes

## Open questions
There are none.

## Rules that always hold
A machine's *costs* are its past year's bills, plus its repairs that are under way, stopped or approved.

### Who may see and do what
- **A worker** reports trouble with any machine in service, and may withdraw their own report until the mechanic estimates or closes it. They see their own reports, whether each of those machines is coming back, and whether its replacement is on order or has arrived. They never see a price, a value, an estimate, a bill, a quote, the owner's decision on an estimate, or anyone else's report. Until a quote is ordered, they can't tell that there is one.
- **A mechanic** also sees every machine, request and figure. They enter estimates, start repairs, enter real costs, close requests that need no repair, enter, revise and remove replacement quotes, and invite or disable workers.
- **The owner** can do all of that. Only the owner approves an estimate or sends it back, closes a request that's with the owner or sent back, adds, edits or retires a machine, orders a replacement, cancels one or records its arrival, records or corrects a bill by hand, gives out roles, enables anyone, and withdraws an invitation that has been disabled.
- **Anyone else** sees only the sign-in form. People join by invitation.
- **Nobody** gets a new or changed name that another account has, ignoring case and spaces at the ends. Invited and disabled accounts count. The server can always add an owner at its start, who is called "Owner".
- **Nobody who signs in** can change which day it is. Only the server sets the offset from UTC, from TIME_ZONE, to between -12 and +14 hours.

### Requests and repairs
1. A report is saved under the account of whoever made it. A request that has ended never reopens, and none is ever deleted or reworded.
2. A repair starts without the owner's approval only if its estimate and the machine's other costs fit within the value, on the day that it starts. An approved estimate counts until it's revised, sent back or closed. A repair that has started counts at what it last started with until it's billed, whatever its real cost.
3. An approval covers only the estimate that the owner was shown. Any new estimate, even a lower one, begins with no approval. An approval doesn't lapse when other costs rise.
4. After a send-back, that request can't start, or be closed by a mechanic, until an owner approves an estimate for it. Until then every later estimate on it is with the owner, whatever its amount. After that approval, a revision is weighed as usual.
5. The desk's button approves each estimate that's with the owner just before the press, and whose own amount is at or under "Up to", and no other. If those aren't just the ones that it counted, it approves nothing, and the owner has to look again. Its approvals are ordinary ones, each with its own line of history, and are saved together or not at all. It starts nothing, and sends no email. Each card that's with the owner shows its estimate's work in full, apart from the trouble.
6. A new estimate stops a repair that's under way, until it starts again. A stopped repair counts once, at the greater of what it last started with and its approved estimate. An estimate can't change once its request has ended.
7. A repair that has started ends only by a finish or a retirement, so not even the owner can close it as needing no repair. Either way it gets a bill for the amount entered, dated that day, for its latest estimate's work. Only one that's under way can be finished.
8. Unless "Still wrong" is blank, a finish opens a new request for that machine with those words, reported by whoever finished it. It's marked "Can't be used" if the old one was, and is otherwise an ordinary request, with a report's limits. The finish, its bill and its new request are saved together or not at all, so no worker reads "Back in service" until that request has ended.
9. A real cost is saved at once. If it's above its estimate, and leaves the costs above the value, everyone who is an active owner at the finish gets one email of their own, with the figures as they were then. It's tried until the relay takes it, even across a restart, and is dropped only for someone who is demoted or disabled first. If the server stops just as the relay takes it, it's sent again under the same Message-ID. A bill by hand or a correction sends none, and a retirement's bill is no overrun at all.
10. Retiring a machine closes all its open requests together, and no other machine's. Nothing else closes a request as retired. A retired machine never has an open request, and stays retired.
11. Nobody but the owner can change a price, an expected life or a saved bill, since those decide what needs approval. A bill is never removed.
12. A machine's history is only ever added to, and a line reads the same ever after. It shows the name and the role that its author had at the time. One from before lines kept those shows no role, and the name that its author had when that release first started.

### Replacements
13. A machine has at most one quote, with a trade-in from $0 up to its price. A quote sends no email, and never changes a value, a cost, an approval or whether an estimate needs the owner.
14. A replacement is ordered only at the quote that the owner was shown. A machine that's in service is retired with the order, together or not at all.
15. A machine has at most one replacement, on order or arrived, and only once it's retired. Its quote can't change while it's on order, or after arrival.
16. An order ends once, by a cancellation or an arrival, and ordering again makes a new one. An arrival adds a machine with no bills or requests, and can't be undone.

## Other rules that you'd notice
### Machines and bills
- Value falls by the same amount each day, from the day of purchase to the end of the expected life, and is rounded down to the cent.
- Amounts are US dollars, up to $1,000,000. An expected life is 1 to 30 whole years.
- Machines in service have different names, ignoring case. A retired machine's name can be used again.
- A purchase or a bill can't be dated in the future, and a bill that's entered by hand can't be dated before the purchase. A bill can be corrected to $0, even if the purchase's date has since been moved past it. A retired machine's bills can be recorded and corrected too.
- A machine's history has each change to its purchase, and none to its name, kind or model. It has each correction of a bill, which is also in the request's history if that's a request's bill.

### Estimates and the desk
- An estimate is weighed afresh each time that it's shown, so it can move to the owner, or away from them, as days pass and other costs change. Costs that exactly equal the value don't need the owner.
- The owner can send back any estimate that isn't under way, even one that they had approved, and can approve one that they sent back.
- A change in a machine's value or other costs refuses an approval from a request's page. It refuses the desk's button only if it changes which estimates qualify.
- "Up to" begins at $50 each time the desk is opened, even by a reload or Back. It and its button are there only for an owner, while an estimate is with them. The button gives the count and the total, and can't be pressed if no estimate qualifies or the amount isn't valid. If someone else changes which ones qualify while the desk is open, the next press is stopped once, even though the button has caught up.
- The screens show a stopped repair as approved if its approved estimate is the greater, and otherwise as under way. To give one up, the mechanic revises it to what was spent, starts it, and finishes it with what's left to fix in "Still wrong".
- Each owner gets an email of their own that lists the estimates that are with them. It's sent when one that needs them is entered, when a start or a finish brings them one that wasn't with them just before, and at 7 each morning while there's any. One that comes to them in another way is on the desk at once, and in the next of those emails.
- In each lane of the desk, machines that can't be used come first, and then the oldest requests. An overrun is listed for 30 days from its bill's date, and goes by the bill as it has been corrected.
- The form that closes a machine's last open request with no repair warns that workers will be told it's back in service. So does the form that finishes it, while "Still wrong" is blank. Each goes by the requests on the screen, which follows other people's changes.
- On a request's page, "Retire it" and "Replace it" are offered only while its estimate is with the owner or sent back. They're on the machine's page too.

### Quotes and orders
- A quote's model may be blank, as a machine's may. Saving a quote as it is changes nothing, but one that's revised and then put back has changed, so an owner who saw it before has to look again.
- An estimate that could start or restart is compared with the quote, even one that's approved or sent back. The repairs in that comparison are the estimate and the machine's other costs.
- When repairs with an estimate are above the value, a request's page says "Repairs have passed its value" if they're lower than the quote's yearly cost, and otherwise "Fixing it has stopped making sense". That follows an amount as it's typed, and holds while the repair is under way, though the quote isn't shown then.
- The desk lists the orders in the order that they were placed, each dated by the firm's time zone.
- A replacement's value falls from the full price that's entered at its arrival, whatever the quote and the trade-in were.

### People
- A worker's machines are those that they have reported, unless they withdrew every such report. Under each are their latest report of it and any others of theirs that are still open.
- Under "Not coming back", a worker reads "A replacement is on order", and after arrival "Replaced by" with the new machine's current name, even once that one is retired too.
- A report that's under a minute old was made "just now", and "Reported by" gives its reporter's current name.
- A name is free again once its account takes another, or its invitation is withdrawn. That includes "Owner". Names that only look alike, such as "0wner", count as different.
