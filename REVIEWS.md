# Reviews

Bug 1 of the first review, and bugs 1 to 4 of the second, have been fixed. Bug 2 of the first, and bugs 5 and 6 of the second, are still open. The owner has decided that the other points stay as the program has them.

## 2027-01-09, of 29c156b

Two bugs, and five things for the owner to decide. Each was seen in the program as it's committed.

The cases use the ticket's cooperative. Rosa is at Lake, Mateo at Ridge and Elena at Spring, and Ridge adjoins the other two. Far Pampa adjoins nothing. Every herd should have 40 white, and numbers are of white. Unless a case says otherwise, on Sunday Rosa counts 37, Mateo 43 and Elena 40.

### What was tried
- In scenes: corrections up and down, twice, by the awaited herder, from a stale screen, with a lost reply and with odd text. Corrections and call-offs among carried strays, earlier returns and a second return. Two coordinators on one herd's form, a pasture removed under an open form, a herd retired and brought back, and far-off dates in the address. A person with no herd, a third herder, and a coordinator acting on an admin were all refused.
- In Chromium: a 360 px phone in Spanish and a wide window, with a long name that has markup in it and the longest note. Nothing was wrong.
- On the built server: a stranger, a repeated call, eight counts for one herd at once, and a kill and restart. All came out right. With 100 herds on one pasture, each off in every color, the board took 0.07 s.
- Five slips were planted in a scratch copy, and `stet prove` passed with all of them. They ignored the numbers that the coordinator typed, carried nothing over between herds that stay, miscounted a new return's carried strays, put a herd's size in its phone field, and gave the history the wrong evening's figures. README.md now says that those jobs aren't proved.

Not tried: a year of data, or data from an earlier release.

### Bugs

**1. Strays that should carry over become an unexplained loss, or are suggested for someone else.** The last closing note mentions this one, and it's still there.
- Input: on Sunday Mateo confirms handing over 2, and Rosa doesn't answer. On Monday Rosa counts 35 and Mateo 45, so 2 are in the earlier return and 3 are suggested. He confirms handing over those 3, corrects his pasture to Far Pampa, and calls off Sunday's return.
- Right answer: 2 are suggested for Rosa and Mateo. NOTES.md says of an earlier return's animals, "If it's called off, they become a carried suggestion", and those follow herds that move apart.
- What it did: Rosa has 2 under "Unexplained losses", with "nobody has these to spare", and Mateo has 2 unclaimed extras. The same counts on Tuesday give the same. If he begins Monday's return for 1 and corrects it to 3, the same steps do give 2 suggested.
- Nobody has to move. If he stays at Ridge, and Elena counts 38 there before the call-off, the 2 are suggested for Elena and Rosa's are unexplained. Carried suggestions should go before new matches.
- A correction shows it too. Nobody begins a return on Sunday. On Monday Rosa counts 35 and Mateo 45, and he confirms handing over 2, and then 3. Elena counts 38 at Ridge, and he corrects the first return to 1. That animal was carried over for Rosa, and it's suggested for Elena.

**2. An earlier return's card names nobody once a mistyped invitation is deleted.**
- Input: Julia invites Pedro at a wrong address, gives him Mamani, and enters its 43 on Sunday. Rosa confirms that 3 are back. On Monday Julia invites his right address, gives Mamani to that account, and deletes the first invitation.
- Right answer: the card says whom it waits for. Sunday's board has "Waiting for Mamani to confirm" for the same return.
- What it did: Monday's card, for Rosa and for Pedro, reads "Waiting for to confirm" and "hasn't confirmed".

### For the owner to decide
README.md or NOTES.md allows each of these, but each could hurt someone.

1. **A finished return can hide a new loss.** Mateo confirms handing over Sunday's 3, and Rosa confirms on Monday at 4 pm. That evening she counts 37, since 3 others are gone, and Mateo is silent. Her page shows only "Back with Rosa, from Mateo", nothing is waiting or unexplained, and Mateo isn't told that his count could help. If he reports 40, the 3 become unexplained. If he stays silent, that evening never lists them as lost, and Tuesday has her left with nothing short. Should a return that both have confirmed go on holding animals while its finder is silent?
2. **A coordinator can have a return confirmed in a herder's name, and leave no sign on the board.** Mateo confirms handing over 3. Julia gives Quispe to a second account named "Rosa", confirms from it, and gives the herd back. The real Rosa sees "Rosa confirmed", and the return can't be called off or changed. README.md says that the coordinator is trusted, but not that this looks just like the herder's own word.
3. **Adding to a return can move the rest of its suggestion to another herd.** Rosa counts 33, Mateo 45 and Elena 38, so 5 are suggested for Rosa. Mateo confirms handing over 1, and 4 are still suggested. He corrects it to 2. Now only 1 is suggested for Rosa and 2 for Elena, though no count has changed, and he's refused 5 with "from 1 to 3". The ticket says that added animals come out of the suggestion, which would leave 3, and NOTES.md says that a suggestion can move until it's confirmed. Beginning a return for part of a suggestion can do the same.
4. **A herder whose invitation was mistyped can't confirm.** In bug 2, Pedro kept the herd throughout, but is refused with "Only the two herders can confirm a return", and his card doesn't say why it has no button. Had the herd been in nobody's name on Sunday, NOTES.md would let him confirm.
5. **A herd that's retired by mistake can have the same strays returned twice.** Mateo confirms handing over Sunday's 3. Julia retires Mamani that evening, and brings it back on Monday. The same counts then suggest the 3 again, while Sunday's return still waits. Both can be confirmed, and History has 3 returned on each evening.

## 2027-01-09, of 2266baa

Six more bugs, and seven things for the owner to decide. Each was seen in the program as it's committed. The code hasn't changed since the review above, so its two bugs stand.

The cases use the same cooperative, but each gives its own counts. Every herd reports complete and at home unless the case says otherwise. A day's evening lasts until 3 pm on the next.

### What was tried
- In scenes: rulings that meet returns, the 3 pm close and herds that move. Herders who leave or change herds, notes and counts that the coordinator enters, and scarce extras among five and seven herds. Names that look alike, odd numbers in Spanish, and invitations that are refused.
- On the page: a count that's typed, with and without signal, while the coordinator enters another. A canceled herd form, 480 random steps over three evenings, and a dark phone with 36 silent neighbors. Nothing was wrong.
- A year of random evenings for 100 herds, saved by dedabc5 (before strays carried over), by 6931f0b (before corrections) and by this release. Each was built with a faster calendar, and the committed program then opened its data. Every closed evening read as it had, listed each animal once and agreed with History. Every unfinished return from a closed evening could be confirmed or called off, and a kill and restart changed no board. The longest start took 1.4 s, and a page of History under 0.05 s.
- On the built server: a data file cut short, a second server on the same data, a missing folder with DATA_THERE, and ADMIN_EMAIL set to a herder's address. Each was refused with a reason.

Not tried: backups and the Dockerfile, since `stet deploy` needs a tool that this machine lacks.

### Bugs

**1. A ruling hides new strays if the finder's return is confirmed after 3 pm.**
- Input: on Sunday Rosa counts 37, Mateo 43 and Elena 37. Rosa rules out his 3, so they're suggested for Elena, and he confirms handing them over. Elena confirms on Monday at 4 pm. That evening Rosa counts 35, since 2 more have strayed, and Mateo 42.
- Right answer: his 2 are suggested for Rosa. NOTES.md ends a ruling when the finder counts "more than he was last left with after returns", and he was left with none, as his own page agreed before he counted. If Elena confirms at 2 pm, they are suggested.
- What it did: the pair is still "Ruled out". Rosa has 5 unexplained, with "nobody has these to spare", and Mateo has 2 unclaimed extras on the next pasture. The same counts on Tuesday and Wednesday give the same.

**2. A new herder can confirm a return from an evening on which someone else kept the herd.**
- Input: on Sunday Rosa counts 37 and Mateo 43, and she confirms that 3 are back. Mateo leaves, and on Monday at 9 am Julia sets Mamani's herder to "Nobody". On Thursday morning she invites Pedro and gives it to him.
- Right answer: Pedro can't confirm. Mateo kept the herd on Sunday and counted it, and Pedro had it at no time in that evening. NOTES.md says that nobody "answers for a closed evening on which someone else kept it", and README.md calls that proved.
- What it did: Pedro is reminded of the return and asked "Did you hand these to Rosa?". He confirms, and History has 3 returned for Sunday, which can't be undone.

**3. A note is quoted as the words of a herder who didn't write it.**
- Input: on Sunday Rosa counts 37, with the note "Fox tracks by the stream." Julia corrects it to 38, and changes the note to "I doubt that she counted properly."
- Right answer: the note is shown as Julia's, or as nobody's. NOTES.md says that when a coordinator enters a count, "it says who did".
- What it did: Mateo's board reads `Rosa: “I doubt that she counted properly.”`, and doesn't mention Julia. A note on a count that she enters by radio is quoted the same way.
- A change of herder does it too. Mateo's count has the note "I sold one of them.", and Julia gives Mamani to Pedro before 3 pm. Rosa's card then reads `Pedro: “I sold one of them.”`.

**4. Scarce extras can go to the less likely herd, and leave the likelier one with an unexplained loss.**
- Input: Julia adds Huanca at Lake, and then Ticona at Ridge. Rosa counts 35, Huanca 37, Ticona 37, Mateo 43 and Elena 43.
- Right answer: Elena's 3 are suggested for Ticona, and Mateo's 3 for Huanca. That explains as many as can be, and NOTES.md sends scarce extras "to a shortage of the same size". Without Ticona and Elena's extras, the program does choose Huanca.
- What it did: Mateo's 3 are suggested for Rosa, who is 5 short, and Huanca's 3 are unexplained.
- "The same pasture" is passed over too. Let Far Pampa adjoin Spring, and add Huanca and Ticona at Ridge, Apaza at Spring and Yupanqui at Far Pampa. Rosa, Huanca, Ticona and Apaza count 37, and the rest 43. Mateo's 3 are suggested for Rosa at Lake, and Ticona's 3 are unexplained on his own pasture. Giving them to Ticona would explain as many.

**5. Two pastures can have what reads as the same name.**
- Input: Julia adds "Far  Pampa", with two spaces. Rosa counts 37 on the old Far Pampa, and Mateo 43 on the new one.
- Right answer: the name is refused, as "Lake " and " lake" are. NOTES.md says that no two pastures have the same name.
- What it did: both show as "Far Pampa". The board has Rosa's 3 unexplained at Far Pampa, right above Mateo's 3 unclaimed at Far Pampa. A no-break space between the words is accepted too.

**6. One refusal is in English on the Spanish page.**
- Input: an admin invites Ana as a coordinator. Before she accepts, Julia invites the same address, with the page in Spanish.
- Right answer: a refusal in Spanish, like the others on that form.
- What it did: "You don't have permission to do that."

### For the owner to decide
README.md or NOTES.md allows each of these, but each could hurt someone.

1. **A loss stops waiting for a silent neighbor once its owner moves on.** On Sunday Rosa counts 37 and Mateo is silent, so her 3 wait on him. On Monday she counts 37 at Far Pampa. They're now unexplained, with "Every neighbor has reported", though he still hasn't, and he isn't told that his count could help. When he counts 43 at Ridge, nothing is suggested. Should a wait carry over, as a suggestion does?
2. **The finder alone can end a suggestion for good, and "Undo" doesn't bring it back.** On Sunday Rosa counts 37 and Mateo 43, and he presses "Not the same animals", which asks nothing first. On Monday she counts 37, and he counts 43 at Far Pampa. She presses "Undo". The ruling goes, but her 3 stay unexplained and his 3 unclaimed.
3. **Ruling out the rest of a suggestion also rules out the animals in its return.** On Sunday Rosa counts 37 and Mateo 43. He confirms handing over 2, and she says that the third isn't hers. On Monday they count the same, and she calls the return off. All 3 are unexplained, though she ruled out only one.
4. **A finished return can hide a finder's new extras while its owner is silent.** This mirrors the first point of the review above. On Sunday Rosa counts 37 and Mateo 43, and she confirms that 3 are back. He confirms after 3 pm on Monday. That evening he counts 43, Elena 37, and Rosa is silent. Elena's 3 are unexplained, and Rosa isn't told that her count could help. They're suggested for Elena once Rosa counts 40.
5. **Strays that go home between 3 pm and the next counts can't be recorded as returned.** On Sunday Rosa counts 37 and Mateo 43, and he brings them on Monday at 4 pm. Her page no longer mentions him, and Sunday's card has no button. Both then count 40. History keeps the 3 as "Not settled", with none returned.
6. **A coordinator's change to a count soon leaves no sign.** In bug 3, only the herd's own count card says "Sent by Julia". The board never does, so once the evening closes Rosa can't show that the 38 wasn't hers.
7. **An invitation doesn't say what it's for.** README.md says that the mail is in English. It's also just a link and a line on choosing a password, which names neither the app nor who sent it, and tells anyone who didn't expect it to ignore it.
