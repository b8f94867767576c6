# Notes

## Open questions
The brief doesn't settle these. Each says what the app does today.

- **Do repairs that are under way count as costs?** Yes, at their estimates. Otherwise one large job could be split into small ones that each start without the owner.
- **What if the real cost comes out above the estimate?** It's recorded, since the money is already spent, and the desk lists it as an overrun. A mechanic who sees it coming revises the estimate, which stops the repair until it's cleared again.
- **Should a repair that's stopped for a new estimate keep its place in the costs?** It does, at the estimate that it started with, and it can't be closed as needing no repair. That may count work that was never done. To give one up, the mechanic revises it to what was spent, and starts and finishes it.
- **What about money spent on a repair that's closed by a retirement?** It has no bill, unless the owner records one by hand.
- **Does an approval lapse if the machine's other costs rise afterward?** No. It lasts until that estimate changes. The owner is shown the machine's other open requests when deciding.
- **Which machine is a worker's own?** Any that they have reported. Machines aren't assigned to people.
- **Can a retired machine return?** No. The owner can add it again as a new machine.

## Rules that always hold
### Who may see and do what
- **A worker** reports trouble with any machine in service, and may withdraw their own report until the mechanic estimates or closes it. They see their own reports, and whether each of those machines is coming back. They never see a price, a value, an estimate, a bill, the owner's decision on an estimate, or anyone else's report.
- **A mechanic** also sees every machine, request and figure. They enter estimates, start repairs, enter real costs, close requests that need no repair, and invite or disable workers.
- **The owner** can do all of that. Only the owner approves an estimate or sends it back, adds, edits or retires a machine, records or corrects a bill by hand, and gives out roles.
- **Anyone else** sees only the sign-in form. People join by invitation.

### Repairs
1. A repair that takes the past year's costs above the machine's remaining value can't start without the owner's approval. That's judged on the day it starts.
2. Each part of a job that's split into several requests is weighed with all the others that have started and aren't billed yet, even if they're stopped, and with the past year's bills. A real cost above its estimate isn't counted until it's billed.
3. An approval covers only the estimate that the owner was shown. Any new estimate, even a lower one, begins with no approval.
4. An estimate that the owner sent back can't start.
5. An estimate can't change while its repair is under way, or afterward.
6. A repair is finished only after it has started, and always with a bill for the amount entered, dated that day. Once it has started, only a retirement ends it without one. A request that has ended never reopens, and none is ever deleted or reworded.
7. Retiring a machine closes all its open requests together, and no other machine's. Nothing else closes a request as retired. A retired machine never has an open request, and stays retired.
8. Nobody but the owner can change a price, an expected life or a saved bill, since those decide what needs approval.
9. Nobody reports trouble in someone else's name.
10. A machine's history is only ever added to.
11. Nobody who signs in can change which day it is. Only the server sets the offset from UTC, from TIME_ZONE, to between -12 and +14 hours.

## Other rules that you'd notice
- Value falls by the same amount each day, from the price on the day of purchase to nothing at the end of the expected life. It's rounded down to the cent.
- The past year is the 365 days that end today.
- Costs that exactly equal the value don't need the owner.
- Amounts are US dollars, up to $1,000,000. An expected life is 1 to 30 whole years.
- An estimate is weighed afresh each time that it's shown, so it can move to the owner, or away from them, as days pass and other costs change.
- Each owner gets an email of their own when an estimate that needs them is entered, and at 7 each morning while any is waiting.
- The owner can send back any estimate that hasn't started, even one that they had approved, and can approve one that they sent back.
- A worker sees "Not known yet" until every open request for the machine has started, then "Coming back", and "Back in service" once none is open. A retired machine is "Not coming back". Under each are their latest report of it and any others of theirs that are still open.
- Machines in service have different names, ignoring case. A retired machine's name can be used again.
- A purchase or a bill can't be dated in the future, and a bill that's entered by hand can't be dated before the purchase. A bill is never removed, but can be corrected to $0, even if the purchase's date has since been moved past it.
- In each lane of the desk, machines that can't be used come first, and then the oldest requests. An overrun is listed for 30 days.
