# Reviews

## 2027-01-08, at 309d228
One small bug, in the record. No wrong window, lost data, leak or panic was found.

### What was tried
All of it was on the built server and in Chromium, or in scenes where days had to pass.
- **Timetables.** 150 random hearings, with recorded time and answers, were compared with a separate minute-by-minute model. The page agreed on all 663 witnesses' times and statuses, and on all 22 suggested moves, in a browser set to Los Angeles time.
- **"How much longer?"** Odd figures, a double click, Escape, a late request, a colleague's answer under an open form or sheet, 16 answers at once, a server killed just before Save, and a 360-pixel screen.
- **Strangers and odd text.** Answers from a visitor, a stranger, a witness, the other side and the secretary. The admin reading a hearing, look-alike and malformed addresses, formulas and quotes in the spreadsheet, and dates in the years 0 and 9999.
- **The largest input.** With 100 days of 8 sessions and 100 witnesses, the slowest screen opened in about 3 seconds. A hearing with 24,000 entries survived a kill, and was deleted in 0.2 seconds.

### Bugs
1. **The record leaves out the first values of a hearing and of a witness.** Minor.
   - **Input:** Open a hearing for Meridian and Halden, with the case number "ARB 123/27" and the venue "Maxwell Chambers". List Ana, "Chief engineer", for the claimant, and list her again, "Recalled on quantum". Change the venue to "Online", and open Record.
   - **Right answer:** The entries give the parties, case number, first venue and both descriptions, and tell the two Anas apart. NOTES.md says "The record gives each new value", and of someone listed twice, "the record tells the two apart by their numbers".
   - **What it did:** They read "Opened the hearing.", "Listed Ana for the claimant.", "Listed Ana for the claimant." and "Changed the venue to “Online”." So no screen shows any longer which venue the witnesses were first given.

### For the owner to decide
README.md, NOTES.md or the ticket allows each of these, but each was tried and could hurt someone. The worst come first. They use the hearing of the ticket "Ask counsel how much longer", where Ben is available on Monday only. In the first three, Ana is part-heard at Mon 13:00, and the respondent has used 130 minutes of its 60–120.
1. **Witnesses after an overrun are shown as Clear.** Until Ravi answers, Ben's own screen says "Clear" and "Released by Mon 15:40", and Ana's says 14:10. Neither has a warning. An answer of 20 and 45 flags Ben, who may have booked a flight by then. Should they be Provisional while the line is in "Still to do"?
2. **A true answer that's over the allowance is refused, so the timetable stays too early.** Ravi's 60 and 90 is refused as 10 minutes over, and Ben stays Clear. Once a side has used its whole allowance, it can't give any time at all unless the secretary allows more. With 225 minutes used on Ana, even 0 and 0 is refused, which is NOTES.md's open question.
3. **Correcting minutes downward undoes an answer, and nobody is asked again.** Ravi answers 0 and 0, and Mei corrects his 130 minutes to 30. He now has 100 still to come, and "Still to do" is empty. Ben's window becomes 15:40 to 15:50, though he'd really be called by 14:10.
4. **A removed lawyer can keep watching.** Clara shares Ben's window with her own address, and Mei removes her. She still sees his window move with each recorded time. Mei can't see that address or clear it.
5. **The secretary can act as a team.** Mei seats a second address of her own as "Clara", reads the claimant's witnesses' email addresses, and changes its estimates. Only the address, in Participants and the record, gives her away.
6. **The app doesn't consult its clock.** A release on the wrong day, Tuesday for Monday, is accepted ahead of time, and Ben becomes "Called after flying home". If nothing is recorded, on Tuesday he's still told "Clear", with Monday's times.
7. **Clear allows nothing for the tribunal's own time.** Ben is Clear, and "Called at the latest 12:30". Ana takes just the longest estimates, but the tribunal takes 90 minutes, so he's called at 15:00 and flagged. His screen only says that the lawyers' estimates can change.
8. **A stranger can push a real hearing off the first screen.** Twelve false ones with the same name, with Ravi added to each, filled his first page. Only "Opened by" tells them apart.
9. **Two of the secretary's slips are easy to miss or can't be undone.** If Ben is renamed Dev as "the same person", Ben still signs in and sees Dev's window. A sitting day that's removed can't be put back once it has passed, though the dialog does warn of that.
