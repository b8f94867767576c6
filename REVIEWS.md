# Reviews

## 2027-01-08, at a3ecbb6
**I found no bug.** I used the built server with Chromium and a mail relay of my own, and scenes where days had to pass. I tried:
- **"Up to":** odd amounts, a German browser, a double click, a held Enter, Back, a reload, a lost reply, midnight with the desk open, lists that don't match, and 1,000 estimates in one press. Twelve kills during that press each left all or none approved.
- **Two callers at once:** that button against itself, a revision and a retirement, two starts that only fit singly, and two owners demoting each other.
- **The wrong person:** a visitor, a worker, someone disabled or demoted with a page open, and a mechanic changing an owner's invitation.
- **Forms:** typing while someone else changes the estimate, the quote, the machine or the repairs that a retirement asks about, and sending an arrival twice.
- **Mail:** a relay that's down for four days, one owner's address refused among good ones, and a restart meanwhile.
- **Edges:** bills 364 and 365 days old, the heading a cent either side of a quote, the largest amounts and texts on a phone, and data saved by two earlier releases.

### For the owner to decide
README.md or NOTES.md allows each of these, and I saw each happen. Mower 1 is worth $500, and has no bills.
1. **A worker can still pass for "Owner".** Wes changes his name to "Owner" with an invisible character in it (U+200B or U+00AD), or with a Cyrillic "О". It's accepted, and the history then reads "Owner reported “Stalls”". He gains no rights. NOTES.md's example is "0wner", which a reader could at least spot. Should names that look just the same be refused?
2. **A mechanic can drop a repair that you approved.** Mower 1 is reported unusable, and you approve $900. The mechanic closes the request with no repair. Wes reads "Back in service", and only the history tells you. Should closing an approved request need you too?
3. **A low estimate gets any bill past you.** A and B are $450 each. A starts, is revised to $0 and restarts, which lets B start. Both are billed at $450, so $900 is spent with no approval. Likewise, a trimmer with no value and no bills can start at $0 and be billed at $900. You get one email each time, after the money is spent.
4. **An approval outlasts the figures that you saw.** You approve $600, and a $2,000 bill is then recorded. The repair still starts, and the year's bills reach $2,600 with no further question or email.
5. **An estimate can wait a day before you're mailed.** B is $10, and within the value. Approving A at $600 brings B to you, and it's on the desk at once, but no email names it until the next estimate that needs you, or 7 in the morning.
6. **A send-back or a large estimate can be sidestepped.** A $300 that you sent back starts if it's reported again. A $900 that's with you can be revised to $0 and closed, and Wes reads "Back in service".
7. **A disabled worker can come back.** You disable Wes, and the mechanic invites him at another address. He signs in as a new worker.
8. **Thousands of open reports stall their reporter's list.** It took 3 seconds at 3,000 on one machine, and 17 at 6,000. Other people's calls stayed quick.

Earlier tickets accepted 3 (with its email), 4, 6 and 8 as they are.

### Also noticed
- Each estimate that needs you sends an email that lists all those waiting. So 1,000 entered in a row sent 1,000 emails, of 72 MB in all.
- A machine whose name or model is one very long word, such as 40 Ws, runs out of its card on the desk, and makes a phone scroll sideways.

## 2027-01-08, a second look, at d4ffc79
**I found no bug.** The code is the same as above, so I looked where that review didn't. I used the built server with Chromium and a mail relay of my own, and scenes where days had to pass. I tried:
- **A shared computer:** Back, Forward, a second tab and the browser's storage after the owner signs out, and a worker signing in over the owner's ended session. He saw no figure. His open page was sent nothing when a quote or an approval was saved.
- **Accounts:** 17 odd addresses, invitations that were replaced, disabled or expired, a reset link after a change of password, and an ADMIN_EMAIL that's taken, disabled or new.
- **Saved data:** a file cut short, damaged or missing, a folder that's linked or is replaced while in use, two servers on one folder, and a limit on file size. It lost saves only when a file was cut short, and the log said so.
- **Forms and tables:** the report's picker with 130 machines, odd prices and dates, moving between requests while typing, a double click on Approve, dialogs left open while someone else acts, and sorted and paged bills and orders.
- **Running it:** plain http on a local name, a server that's down at 7, summer time, a change of TIME_ZONE, and a restart while the relay hangs.
- **Load:** 12,000 random calls from five accounts on six threads, a quarter of them malformed, gave no panic, and the same books after a restart. With 10,000 finished repairs, the desk's query took 9 ms. A request's page opened in under 2 seconds with 2,000 bills.

I couldn't try README.md's backup, since `stet deploy docker` needs a tool that this machine lacks.

### For the owner to decide
NOTES.md allows both of these, and I saw each happen. They're in addition to the eight above. Mower 1 is worth $500, and has no bills.
1. **A change of name rewrites who did what.** The history shows each person's current name, and no line records a change of name. Mo, the mechanic, closes a request. You change your name from "Owner" to "Dana", and Mo changes his to "Owner". His old line then reads "Owner closed the request with no repair", and his name is nowhere in the history. He gains no rights. Should a line keep the name that it was made under, or "Owner" be kept for owners?
2. **Giving up a repair tells the worker that the machine is fixed.** Wes reports that Mower 1 can't be used. Its repair starts at $300, and is revised to $900, which is with you. Mo gives it up as the page tells him to: he revises it to the $40 that was spent, starts it and finishes it. Wes reads "Back in service. It's ready to use." The request leaves your desk, and Mo gets no warning like the one for closing with no repair. Should there be a way to give up a repair that leaves the machine out of service?

### Also noticed
- A report keeps its line breaks in the history, so a worker can write "Owner approved the estimate of $900" on what looks like a line of its own. It lacks the bold name, and approves nothing.
- If you correct a repair's bill from $100 to $400, its request's page says "The real cost was $400" above "finished the repair for $100". The correction is only in the machine's history.
- A retirement is dated by the browser's time zone, and an order by the firm's. From Auckland, one press of "Replace it" read "retired on Jan 9" and "on order since Jan 8".
- README.md says that with no mail settings, each email is printed in the log. Started without `stet run`, the built server doesn't print them. It refuses invitations, and logs that the owner's mail failed.
