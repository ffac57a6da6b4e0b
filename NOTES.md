# Notes

## Open questions about the spec
None.

## Rules that always hold
Each address has at most one of the first three roles in a hearing, and may have another in a different hearing. A team can share a window with any address, even one that has a role.

| Who | Sees | May change |
|-|-|-|
| The secretary | The whole hearing | Its details, sitting hours, witness list and order, allowances, recorded times, and who takes part. They may also delete it |
| A side's team | The whole hearing, including the other side's estimates | Its own estimates, and its own witnesses' available days and email addresses |
| A member of the tribunal | The whole hearing | Nothing |
| A witness | Their own window and days, whether they're released or part-heard, the window's sender's address, and the hearing's name, venue and sitting dates | Nothing |
| Anyone else, even the site's admin | Nothing, not even that the hearing exists | Nothing |

1. Nobody but a side's own team can change its estimates: not the other side, and not the secretary.
2. A side's longest estimates for the witnesses who aren't released never add up to more than its allowance. So the secretary can't cut one below those, or undo a release that would bring them over it, until the side shortens them.
3. A shortest estimate is never more than its longest.
4. Only the secretary sets the sitting hours, the witness order and the allowances, and records time. Recording never changes an estimate or an allowance.
5. Only a witness's own side can say which days they're available, or let them sign in to see their window. A listed witness keeps their side, and no two share an id.
6. Only the secretary can let someone into a hearing, or put someone else out of it. They alone decide who joins a team. A hearing always has a secretary.
7. Windows count on from the last recorded time, or else from the first sitting, and nobody is called or resumes before it. A witness's earliest time comes from the shortest that's still to come from both sides for all the earlier witnesses, and their latest from the longest. Only sitting hours count.
8. Anyone who might be called after flying home is flagged. Nobody is shown as clear who could still be needed when they aren't there.
9. No minute is counted twice: a date is listed once, and its sessions don't overlap. Up to the last recorded time, every sitting minute counts exactly once, for the claimant, the respondent or the tribunal.
10. A witness's email address is seen only by their own side.
11. Every change to a hearing is recorded with its true author and time, and nobody can alter that record. It goes only when the whole hearing is deleted, as do the estimates.
12. A substitute never gets the estimates, days, note or address of the witness whom they replace, even from a screen that was opened earlier.
13. An address that's shown as a window's sender, a hearing's opener or an entry's author is the one that this person was signed in with. Nobody can choose it.
14. The only address that a witness is sent is that of their own window's sender. They're sent nobody's minutes.
15. A witness only has recorded time if everyone before them is released. That time is in a session or at either end of one, and isn't before the previous release. The two sides' minutes fit in the sitting time since then, or since the first sitting began. Any change that would break this is refused, and says whose figures it would break.
16. Nobody with recorded time is moved, removed or replaced by a substitute, and nobody is moved ahead of them.
17. A released witness's estimates don't change.
18. No save of estimates or allowances puts a side over, or further over. A side is over by however much its used and planned time exceed its allowance, where its planned time is the longest that's still to come from it. An overrun is always recorded.
19. Once a team's answer to "How much longer?" is saved, what's still to come from its side for that witness is just what it entered, until the estimate or the recorded time changes again.
20. An answer changes no recorded time, and no other estimate.
21. Nobody is shown as clear while a side has used more than its longest estimate on the part-heard witness.
22. No typed text turns round the words or figures beside it, on any screen. Arabic and Hebrew are accepted, and run from right to left within their own place.
23. On A4 portrait, none of the app's own words, clock times or numbers is split across lines, whatever has been typed. A line may end at a space, or after a hyphen or a dash. Every column is on the page, with nothing cut off or overlapping.
24. Any text that's accepted wraps to fit the paper and the screen, on a phone too, even a link with nowhere to break. On paper, a typed word is only split if it's too long for its column.

## Other rules that a user would notice
- All dates and times are Singapore's, wherever the reader is.
- A party's, witness's or participant's name, a case number, a venue, a description or a note is refused if it has an invisible character that sets the direction of text: U+202A to U+202E, or U+2066 to U+2069. Text that was saved with one can stay as it is. It's shown without them, even in an earlier entry of the record, and so is an account's name. The spreadsheet's cells have names as they were saved.
- Anyone with an account can open a hearing, and is then its secretary.
- A role is given to an email address, in any mix of capitals, and is held by whoever has shown that the address is theirs. They needn't have an account yet. Only ADMIN_EMAIL is taken on the operator's word.
- The app sends no mail about a hearing. Whoever adds a person tells them.
- Anyone but a secretary can leave a hearing. A secretary hands over by adding another, who removes them.
- Nobody takes over from a secretary whose account is lost or disabled, and staff stay out of hearings. So while a hearing has just one secretary, Participants tells them to add a second, and why. A seat counts whether or not its holder has an account yet.
- Removing someone doesn't end a witness's window that's shared with them, even one that they shared themselves. Only the team can clear that.
- Sitting hours that are still to come all count as time for the two sides to question witnesses. Of those up to the last recorded time, whatever neither side used is the tribunal's.
- A day that has passed in Singapore can't be added as a sitting day. One that's already listed can still have its hours corrected, or be removed.
- A hearing has up to 100 sitting days, each with up to 8 sessions.
- The secretary lists the witnesses, up to 100. Someone who appears twice is listed twice, and the record tells the two apart by their numbers.
- Estimates are whole minutes, and may be 0 for a witness whom a side won't question. An allowance is 0 until the secretary sets it.
- An estimate that hasn't been entered counts for nothing. The timetable says whose are missing, and neither that witness nor any later one is shown as clear.
- For the first witness who isn't released, the secretary records a date and time, each side's whole minutes on them in all, and whether they're released or part-heard. They can correct anyone's figures, and take back the last witness's, which clears them even if that witness was part-heard before.
- For a part-heard witness, "Record time" opens on the day on which they resume, or the recorded day if no sitting is left, with the time blank and the rest as recorded. If the time that's entered is before the recorded one, the form says so, and saves it as a correction. "Correct" opens with everything as recorded, and gives no such warning.
- A released witness has no window or flags, and nothing is awaited for them. Their estimates count for nothing, even if missing. One that a team was still typing for them is dropped when it saves the rest.
- A part-heard witness resumes at the first sitting minute from their recorded time, and is flagged as if called then. They're never shown as clear: "Part-heard" stands alone if nothing is flagged or awaited. What's still to come from a side is each of its estimates less its minutes used, and never below 0. On Estimates, a team's figures are for the whole appearance.
- While a witness is part-heard, each team has "How much longer?" on the timetable. Its form gives the side's minutes used, and opens with what's still to come, or blank if the side has no estimate for them. It takes the fewest and the most whole minutes still needed, both required and in that order, and 0 and 0 means finished. The side's estimates become its minutes used plus each figure. That's limited and recorded like any other change to an estimate, so rules 2 and 18 can refuse it, even if it's 0 and 0.
- An answer is refused if any part of the witness's recorded time differs from when the form was opened, even the other side's minutes, and the form has to be opened again. If a colleague has changed what's still to come, the form shows that before it saves.
- While a side has used more than its longest estimate on the part-heard witness, "Still to do" asks its team how much longer it needs. Everyone with a seat sees that line, and for that team it opens the form. Until then that witness and all later ones are provisional, just as if an estimate were missing: their own screens warn that the times may move later, and the spreadsheet has "No" under "All estimates in". It changes no window or flag. A side with no estimate for them is only asked for the estimate.
- Once time is recorded, a side's time left is its allowance less its time used, and never below 0. The totals at the shortest and longest estimates include the time already sat, and the spreadsheet gains columns for what's recorded.
- Taking a witness off the list frees the time that both sides had estimated for them, and removes their days and email address. An estimate that a team was still typing for them is dropped when it saves the rest.
- To change a witness's name at all, the secretary has to say whether it's the same person, who keeps everything, or a substitute. A substitute takes the first witness's place and side, with the description that's in the form, and the first is taken off the list. That's one entry in the record, and works on a full list. For someone with recorded time, the only answer is the same person. To recall them, the secretary lists them again.
- A witness is called as soon as the last has finished, however little of the session is left. If none is left, they're called at the start of the next.
- A witness flies home after their last available day, or at a time on that day if their side gives one. With no days given, they're shown as awaiting them, so a side uses the note to say that a witness can't come at all.
- A witness's window comes with their name and side, their time of release, their worst flag, the days on which they could be needed, and their side's note on their days. They aren't sent the case's number, their place in the order or the estimates, though one who knows the sitting hours can work out the totals.
- A witness is also flagged if they could have to leave part-heard, could be needed on an earlier day when they're away, or might not be reached or finish before the last sitting ends.
- A sitting day that's added later counts as unavailable for every witness, until their side ticks it.
- A witness's days, the chart and their keys keep their colors on paper, even without background graphics.
- On paper, a team's own estimates are plain figures, like the other side's. If it has typed changes that aren't saved, they're the figures that the previewed windows follow, and the sheet says that it's a preview.
- For a flagged witness, the app suggests the nearest place in the order that lifts their flags and gives nobody a new one. It only tries moving that one witness, suggests no move that rule 16 forbids, and ignores which side calls whom.
- Each entry shows its author's sign-in address beside their name, even after they've been removed. It says "not recorded" for an entry that was saved without its author's account.
- The record gives each new value, including a side's note on a witness, but never a witness's email address. A note stays there after it's cleared. The opening entry gives each detail that was filled in, and a listing gives the witness's number and any description.
- Nobody has to accept a hearing or a window. Each hearing on the first screen shows the sign-in address of whoever opened it, and each window that of the team member who last set the address that it's shared with, even after they've left. Either says "not recorded" if it was saved without that. Saving the same address again changes nothing, so to put their own name to a window, a lawyer clears the address and shares it again.
- A sender's, opener's or author's address is marked if it has any letter outside ASCII, since some look just like ordinary ones.
- The first screen shows 12 hearings at a time, newest first, and 12 of a witness's windows, oldest hearing first.
- An account can add up to 5 MB to records in a Singapore day, with each change counted as 1 KB more than its entry. That's nearly 5,000 ordinary changes, or over 100 changes to every estimate in the largest hearing. It can also send up to 5,000 saves in 24 hours, whether or not they change anything.
