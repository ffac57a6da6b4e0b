# Reviews

## 2027-01-08, at 309d228
One small bug, in the record. No wrong window, lost data, leak or panic was found.

### What was tried
All of it was on the built server and in Chromium, or in scenes where days had to pass.
- **Timetables.** 150 random hearings, with recorded time and answers, were compared with a separate minute-by-minute model. The page agreed on all 663 witnesses' times and statuses, and on all 22 suggested moves, in a browser set to Los Angeles time.
- **"How much longer?"** Odd figures, a double click, Escape, a late request, a colleague's answer under an open form or sheet, 16 answers at once, a server killed just before Save, and a 360-pixel screen.
- **Strangers and odd text.** Answers from a visitor, a stranger, a witness, the other side and the secretary. The admin reading a hearing, look-alike and malformed addresses, formulas and quotes in the spreadsheet, and dates in the years 0 and 9999.
- **The largest input.** With 100 days of 8 sessions and 100 witnesses, the slowest screen opened in about 3 seconds. A hearing with 24,000 entries survived a kill, and was deleted in 0.2 seconds.

### Bugs
1. **The record leaves out the first values of a hearing and of a witness.** Minor.
   - **Input:** Open a hearing for Meridian and Halden, with the case number "ARB 123/27" and the venue "Maxwell Chambers". List Ana, "Chief engineer", for the claimant, and list her again, "Recalled on quantum". Change the venue to "Online", and open Record.
   - **Right answer:** The entries give the parties, case number, first venue and both descriptions, and tell the two Anas apart. NOTES.md says "The record gives each new value", and of someone listed twice, "the record tells the two apart by their numbers".
   - **What it did:** They read "Opened the hearing.", "Listed Ana for the claimant.", "Listed Ana for the claimant." and "Changed the venue to “Online”." So no screen shows any longer which venue the witnesses were first given.

### For the owner to decide
README.md, NOTES.md or the ticket allows each of these, but each was tried and could hurt someone. The worst come first. They use the hearing of the ticket "Ask counsel how much longer", where Ben is available on Monday only. In the first three, Ana is part-heard at Mon 13:00, and the respondent has used 130 minutes of its 60–120.
1. **Witnesses after an overrun are shown as Clear.** Until Ravi answers, Ben's own screen says "Clear" and "Released by Mon 15:40", and Ana's says 14:10. Neither has a warning. An answer of 20 and 45 flags Ben, who may have booked a flight by then. Should they be Provisional while the line is in "Still to do"?
2. **A true answer that's over the allowance is refused, so the timetable stays too early.** Ravi's 60 and 90 is refused as 10 minutes over, and Ben stays Clear. Once a side has used its whole allowance, it can't give any time at all unless the secretary allows more. With 225 minutes used on Ana, even 0 and 0 is refused, which is NOTES.md's open question.
3. **Correcting minutes downward undoes an answer, and nobody is asked again.** Ravi answers 0 and 0, and Mei corrects his 130 minutes to 30. He now has 100 still to come, and "Still to do" is empty. Ben's window becomes 15:40 to 15:50, though he'd really be called by 14:10.
4. **A removed lawyer can keep watching.** Clara shares Ben's window with her own address, and Mei removes her. She still sees his window move with each recorded time. Mei can't see that address or clear it.
5. **The secretary can act as a team.** Mei seats a second address of her own as "Clara", reads the claimant's witnesses' email addresses, and changes its estimates. Only the address, in Participants and the record, gives her away.
6. **The app doesn't consult its clock.** A release on the wrong day, Tuesday for Monday, is accepted ahead of time, and Ben becomes "Called after flying home". If nothing is recorded, on Tuesday he's still told "Clear", with Monday's times.
7. **Clear allows nothing for the tribunal's own time.** Ben is Clear, and "Called at the latest 12:30". Ana takes just the longest estimates, but the tribunal takes 90 minutes, so he's called at 15:00 and flagged. His screen only says that the lawyers' estimates can change.
8. **A stranger can push a real hearing off the first screen.** Twelve false ones with the same name, with Ravi added to each, filled his first page. Only "Opened by" tells them apart.
9. **Two of the secretary's slips are easy to miss or can't be undone.** If Ben is renamed Dev as "the same person", Ben still signs in and sees Dev's window. A sitting day that's removed can't be put back once it has passed, though the dialog does warn of that.

## 2027-01-08, a second review, at 07729f1
Three small bugs, on a phone, on paper and in the download. No wrong window, lost data, leak or panic was found. The code is as it was for the review above, whose findings aren't repeated.

### What was tried
All of it was on the built server and in Chromium, in places that the review above left.
- **The data folder.** A second server on it, a changed byte, a missing file and a file cut short after a clean stop each kept the server from starting. A folder replaced while in use refused the next save, and one behind a link worked. A file cut short after a kill did start, without its last changes, and the store's log warned of that. A deleted hearing's text had left the disk within 200 seconds.
- **Mail and accounts.** With a stand-in relay on this machine, a rejected address held up no other, and a deferred code went five minutes later. ADMIN_EMAIL set to a member's address didn't take over their account. A disabled witness's open screen was signed out.
- **Forms.** Half-typed dates and times, eleven odd ways to write minutes, adding and removing sessions, reordering by keyboard, Back and reload after the list had changed, and moving a lawyer to the other side while they typed.
- **Paper and size.** A4 printouts of the chart, the table, Availability and a witness's window, and of the chart in dark mode. A table of 100 witnesses printed to its end. With 12 of the largest hearings, the server listed them in 0.1 seconds, and a save reached an open timetable in under a second.
- **Not tried.** A relay with TLS, and README.md's backup, since this copy of Stet lacks the tool that `stet deploy docker` needs.

### Bugs
1. **A link as the venue pushes "How much longer?" off a phone's screen.** Minor.
   - **Input:** Set the venue to `https://meet.example.com/l/meetup-join/19%3ameeting_NjQ4ZWQ3MTAtYzE2Ny00ZDQ5LWI4ZTMtZDk1YjE0ZTc3OWQx%40thread.v2/0`, and record Ana as part-heard. As Ravi, press "How much longer?" on a phone of 390 by 800 pixels (Chromium's mobile emulation).
   - **Right answer:** The whole form shows, as it does for "Maxwell Chambers". The ticket says that it "works on a phone too".
   - **What it did:** The page was 649 pixels wide. The form opened in the bottom right corner, with most of "Most" and nearly all of Save off the screen. All seven of the hearing's screens and a witness's window were too wide, and a long link in a witness's note also ran off their window.
2. **A printed window grays out the days on which the witness is needed.** Minor.
   - **Input:** Sit from Mon 8 to Wed 10 March. Ana is available on all three days, and only needed on Monday. Print her own screen without "Background graphics", which is the browser's default.
   - **Right answer:** Monday stands out, and the key explains it, as on the screen. The timetable's chart and its key do keep their colors on paper.
   - **What it did:** "Mon 8" was pale gray, and "Tue 9" and "Wed 10" were black, so it reads the wrong way round. Four of the key's five marks were blank. Availability's printout had the same fault. The times were right.
3. **Download saves nothing if the parties have long Chinese names.** Very minor, and only seen on Linux.
   - **Input:** The claimant is 中国海洋石油工程股份有限公司 four times over, and the respondent is 新加坡造船厂私人有限公司 four times over, to stand for several parties on each side. That's 56 and 48 of the 100 characters allowed. Press Download.
   - **Right answer:** A spreadsheet, as for shorter Chinese names, or for two of 100 Latin letters.
   - **What it did:** Chromium canceled the download, and no file was saved.

### For the owner to decide
The documents allow each of these, but each was tried and could hurt someone. The worst come first. Unless they say otherwise, they use the hearing of the ticket "Ask counsel how much longer", with no time recorded.
1. **After a night's break, "Record time" opens on yesterday, and a slip clears a flagged witness.** Ana is part-heard at Mon 16:00, with 20 and 40 minutes, so Ben is "Called after flying home". On Tuesday, Mei chooses Released, types 12:00 and changes 40 to 90. Day still says Monday, though Ana resumed on Tuesday. It's saved with no warning, as a correction, and Ben's own screen says "Clear", at Mon 12:00. Should the form open on the day of resuming, or ask before the time goes backward?
2. **Someone who is listed twice has two flights home.** Ben is listed again, last, and both appearances have both days. Clara changes the first to Monday only. The second stays Clear, with a window up to Tue 12:20, and nothing says that the two disagree. Should the app know that they're one person?
3. **A wrong release can't be undone once a side has spent the time that it freed.** Mei releases Ana at Mon 13:00, with 20 and 30 minutes, but meant part-heard. The form opens on Released. Ravi then raises his longest for Cho to 240. By rule 2, Mei can neither correct the release nor take it back, unless she allows the respondent more. Ana stays released, and Ravi has nothing in "Still to do".
4. **A witness is never told the year.** For a hearing on 6 March 2028, Ben's screen says "Be ready from Mon 6 Mar", which in January 2027 reads as two months away. The record's "Added sittings" has no year either, and the only one on the timetable is the 2027 in "Last changed".
5. **Flags don't tell namesakes apart.** With a Ben on each side, and both flagged, the list above the windows has "Ben" twice, with no number, side or description. Each has its own suggested move.
6. **A move that helps everyone isn't suggested, if it leaves someone a milder flag.** List only Ana, who takes 60–120 minutes and is available on Tuesday, and then Ben, who takes 300 and leaves on Monday at 11:00. Calling Ana last clears her, and eases Ben from "Called after flying home" to "May have to leave part-heard". No move is offered.
