# Reviews

## 2027-01-08, at a3ecbb6
**I found no bug.** I used the built server with Chromium and a mail relay of my own, and scenes where days had to pass. I tried:
- **"Up to":** odd amounts, a German browser, a double click, a held Enter, Back, a reload, a lost reply, midnight with the desk open, lists that don't match, and 1,000 estimates in one press. Twelve kills during that press each left all or none approved.
- **Two callers at once:** that button against itself, a revision and a retirement, two starts that only fit singly, and two owners demoting each other.
- **The wrong person:** a visitor, a worker, someone disabled or demoted with a page open, and a mechanic changing an owner's invitation.
- **Forms:** typing while someone else changes the estimate, the quote, the machine or the repairs that a retirement asks about, and sending an arrival twice.
- **Mail:** a relay that's down for four days, one owner's address refused among good ones, and a restart meanwhile.
- **Edges:** bills 364 and 365 days old, the heading a cent either side of a quote, the largest amounts and texts on a phone, and data saved by two earlier releases.

### For the owner to decide
README.md or NOTES.md allows each of these, and I saw each happen. Mower 1 is worth $500, and has no bills.
1. **A worker can still pass for "Owner".** Wes changes his name to "Owner" with an invisible character in it (U+200B or U+00AD), or with a Cyrillic "О". It's accepted, and the history then reads "Owner reported “Stalls”". He gains no rights. NOTES.md's example is "0wner", which a reader could at least spot. Should names that look just the same be refused?
2. **A mechanic can drop a repair that you approved.** Mower 1 is reported unusable, and you approve $900. The mechanic closes the request with no repair. Wes reads "Back in service", and only the history tells you. Should closing an approved request need you too?
3. **A low estimate gets any bill past you.** A and B are $450 each. A starts, is revised to $0 and restarts, which lets B start. Both are billed at $450, so $900 is spent with no approval. Likewise, a trimmer with no value and no bills can start at $0 and be billed at $900. You get one email each time, after the money is spent.
4. **An approval outlasts the figures that you saw.** You approve $600, and a $2,000 bill is then recorded. The repair still starts, and the year's bills reach $2,600 with no further question or email.
5. **An estimate can wait a day before you're mailed.** B is $10, and within the value. Approving A at $600 brings B to you, and it's on the desk at once, but no email names it until the next estimate that needs you, or 7 in the morning.
6. **A send-back or a large estimate can be sidestepped.** A $300 that you sent back starts if it's reported again. A $900 that's with you can be revised to $0 and closed, and Wes reads "Back in service".
7. **A disabled worker can come back.** You disable Wes, and the mechanic invites him at another address. He signs in as a new worker.
8. **Thousands of open reports stall their reporter's list.** It took 3 seconds at 3,000 on one machine, and 17 at 6,000. Other people's calls stayed quick.

Earlier tickets accepted 3 (with its email), 4, 6 and 8 as they are.

### Also noticed
- Each estimate that needs you sends an email that lists all those waiting. So 1,000 entered in a row sent 1,000 emails, of 72 MB in all.
- A machine whose name or model is one very long word, such as 40 Ws, runs out of its card on the desk, and makes a phone scroll sideways.
