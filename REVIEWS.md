# Reviews

## 2027-01-09, of 29c156b

Two bugs, and five things for the owner to decide. Each was seen in the program as it's committed.

The cases use the ticket's cooperative. Rosa is at Lake, Mateo at Ridge and Elena at Spring, and Ridge adjoins the other two. Far Pampa adjoins nothing. Every herd should have 40 white, and numbers are of white. Unless a case says otherwise, on Sunday Rosa counts 37, Mateo 43 and Elena 40.

### What was tried
- In scenes: corrections up and down, twice, by the awaited herder, from a stale screen, with a lost reply and with odd text. Corrections and call-offs among carried strays, earlier returns and a second return. Two coordinators on one herd's form, a pasture removed under an open form, a herd retired and brought back, and far-off dates in the address. A person with no herd, a third herder, and a coordinator acting on an admin were all refused.
- In Chromium: a 360 px phone in Spanish and a wide window, with a long name that has markup in it and the longest note. Nothing was wrong.
- On the built server: a stranger, a repeated call, eight counts for one herd at once, and a kill and restart. All came out right. With 100 herds on one pasture, each off in every color, the board took 0.07 s.
- Five slips were planted in a scratch copy, and `stet prove` passed with all of them. They ignored the numbers that the coordinator typed, carried nothing over between herds that stay, miscounted a new return's carried strays, put a herd's size in its phone field, and gave the history the wrong evening's figures. README.md now says that those jobs aren't proved.

Not tried: a year of data, or data from an earlier release.

### Bugs

**1. Strays that should carry over become an unexplained loss, or are suggested for someone else.** The last closing note mentions this one, and it's still there.
- Input: on Sunday Mateo confirms handing over 2, and Rosa doesn't answer. On Monday Rosa counts 35 and Mateo 45, so 2 are in the earlier return and 3 are suggested. He confirms handing over those 3, corrects his pasture to Far Pampa, and calls off Sunday's return.
- Right answer: 2 are suggested for Rosa and Mateo. NOTES.md says of an earlier return's animals, "If it's called off, they become a carried suggestion", and those follow herds that move apart.
- What it did: Rosa has 2 under "Unexplained losses", with "nobody has these to spare", and Mateo has 2 unclaimed extras. The same counts on Tuesday give the same. If he begins Monday's return for 1 and corrects it to 3, the same steps do give 2 suggested.
- Nobody has to move. If he stays at Ridge, and Elena counts 38 there before the call-off, the 2 are suggested for Elena and Rosa's are unexplained. Carried suggestions should go before new matches.
- A correction shows it too. Nobody begins a return on Sunday. On Monday Rosa counts 35 and Mateo 45, and he confirms handing over 2, and then 3. Elena counts 38 at Ridge, and he corrects the first return to 1. That animal was carried over for Rosa, and it's suggested for Elena.

**2. An earlier return's card names nobody once a mistyped invitation is deleted.**
- Input: Julia invites Pedro at a wrong address, gives him Mamani, and enters its 43 on Sunday. Rosa confirms that 3 are back. On Monday Julia invites his right address, gives Mamani to that account, and deletes the first invitation.
- Right answer: the card says whom it waits for. Sunday's board has "Waiting for Mamani to confirm" for the same return.
- What it did: Monday's card, for Rosa and for Pedro, reads "Waiting for to confirm" and "hasn't confirmed".

### For the owner to decide
README.md or NOTES.md allows each of these, but each could hurt someone.

1. **A finished return can hide a new loss.** Mateo confirms handing over Sunday's 3, and Rosa confirms on Monday at 4 pm. That evening she counts 37, since 3 others are gone, and Mateo is silent. Her page shows only "Back with Rosa, from Mateo", nothing is waiting or unexplained, and Mateo isn't told that his count could help. If he reports 40, the 3 become unexplained. If he stays silent, that evening never lists them as lost, and Tuesday has her left with nothing short. Should a return that both have confirmed go on holding animals while its finder is silent?
2. **A coordinator can have a return confirmed in a herder's name, and leave no sign on the board.** Mateo confirms handing over 3. Julia gives Quispe to a second account named "Rosa", confirms from it, and gives the herd back. The real Rosa sees "Rosa confirmed", and the return can't be called off or changed. README.md says that the coordinator is trusted, but not that this looks just like the herder's own word.
3. **Adding to a return can move the rest of its suggestion to another herd.** Rosa counts 33, Mateo 45 and Elena 38, so 5 are suggested for Rosa. Mateo confirms handing over 1, and 4 are still suggested. He corrects it to 2. Now only 1 is suggested for Rosa and 2 for Elena, though no count has changed, and he's refused 5 with "from 1 to 3". The ticket says that added animals come out of the suggestion, which would leave 3, and NOTES.md says that a suggestion can move until it's confirmed. Beginning a return for part of a suggestion can do the same.
4. **A herder whose invitation was mistyped can't confirm.** In bug 2, Pedro kept the herd throughout, but is refused with "Only the two herders can confirm a return", and his card doesn't say why it has no button. Had the herd been in nobody's name on Sunday, NOTES.md would let him confirm.
5. **A herd that's retired by mistake can have the same strays returned twice.** Mateo confirms handing over Sunday's 3. Julia retires Mamani that evening, and brings it back on Monday. The same counts then suggest the 3 again, while Sunday's return still waits. Both can be confirmed, and History has 3 returned on each evening.
