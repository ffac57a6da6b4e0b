# Notes

## Open questions about the spec
None.

## Rules that always hold
1. Each person sees and changes only what this table gives them. Each address has at most one of the first three roles in a hearing, and may have another in a different hearing. A team can share a window with any address, even one that has a role.

   | Who | Sees | May change |
   |-|-|-|
   | The secretary | The whole hearing, but no witness's email address | Its details, sitting hours, witness list and order, allowances, recorded times, and who takes part. They may also delete it |
   | A side's team | The whole hearing, with the other side's estimates, but only its own witnesses' email addresses | Its own estimates, and its own witnesses' available days and email addresses. A member may leave |
   | A member of the tribunal | The whole hearing, but no witness's email address | Nothing, though they may leave |
   | A witness | Their own window, as it's described below. They're sent nobody's minutes, and no address but its sender's | Nothing |
   | Anyone else, even the site's admin | Nothing, not even that the hearing exists | Nothing |

2. A hearing always has a secretary.
3. A shortest estimate is never more than its longest, and a released witness's estimates don't change.
4. An allowance sets two limits.
   - No save of estimates, an answer or allowances puts a side over, or further over. A side is over by however much its used and planned time exceed its allowance, where its planned time is the longest that's still to come from it. An overrun is always recorded.
   - A side's longest estimates for the witnesses who aren't released never add up to more than its allowance. So the secretary can't cut one below those, or undo a release that would bring them over it, until the side shortens them.
5. Windows count on from the last recorded time, or else from the first sitting, and nobody is called or resumes before it. They count what's still to come from each side, which is its estimate less its minutes used, and never below 0. A missing estimate counts for nothing, and so does a released witness's.
6. Anyone who might be called after flying home is flagged, and nobody is shown as clear who could still be needed when they aren't there. So a window is provisional, and its witness isn't clear, while an estimate is missing for them or for an earlier witness who isn't released, or while a side has used more than its longest estimate on the part-heard witness.
7. No minute is counted twice: a date is listed once, and its sessions don't overlap. Up to the last recorded time, every sitting minute counts exactly once, for the claimant, the respondent or, if neither used it, the tribunal.
8. A witness only has recorded time if everyone before them is released. That time is in a session or at either end of one, and isn't before the previous release. The two sides' minutes fit in the sitting time since then, or since the first sitting began. Any change that would break this is refused, and says whose figures it would break. Recording never changes an estimate or an allowance.
9. Nobody with recorded time is moved, removed or replaced by a substitute, and nobody is moved ahead of them.
10. A listed witness keeps their side, and no two share an id. A substitute never gets the estimates, days, note or address of the witness whom they replace, even from a screen that was opened earlier.
11. An answer to "How much longer?" makes the side's estimates for the part-heard witness its minutes used plus each figure, and changes no recorded time and no other estimate. So what's still to come is just what the team entered, until the estimate or the recorded time changes again. An answer is refused if any part of the witness's recorded time, even the other side's minutes, has changed since the form was opened, and the form then has to be opened again. Rule 4 can refuse any answer, even 0 and 0.
12. Every change to a hearing is recorded with its true author and time, and nobody can alter that record. It goes only when the whole hearing is deleted, as do the estimates.
13. An address that's shown as a window's sender, a hearing's opener or an entry's author is the one that this person was signed in with. Nobody can choose it.
14. No typed text turns round the words or figures beside it, on any screen. Arabic and Hebrew run from right to left within their own place.
15. Whatever has been typed, even a link with nowhere to break, wraps to fit the screen, on a phone too, and A4 portrait. On paper, every column is on the page, with nothing cut off or overlapping. A line there may end at a space, or after a hyphen or a dash, and the only word that's split is a typed one that's too long for its column.

## Other rules that a user would notice

### People
- A role is given to an email address, in any mix of capitals, and is held by whoever has shown that the address is theirs. They needn't have an account yet. Only ADMIN_EMAIL is taken on the operator's word.
- The app sends no mail about a hearing. Whoever adds a person tells them.
- A secretary can't leave, but hands over by adding another, who removes them. Nobody takes over from one whose account is lost or disabled. So while a hearing has just one secretary's seat, with or without an account, Participants tells them to add a second, and why.
- Removing someone doesn't end a witness's window that's shared with them, even one that they shared themselves. Only the team can clear that.
- A window's sender is the team member who last set the address that it's shared with. Saving the same address again changes nothing, so to put their own name to a window, a lawyer clears the address and shares it again.
- A sender's, opener's or author's address is still shown after they've left, and is "not recorded" if their account wasn't saved. It's marked if it has any letter outside ASCII, since some look just like ordinary ones.
- The first screen has the newest hearing first, and a witness's windows in the opposite order.

### Sittings and the witness list
- All dates and times are Singapore's, wherever the reader is.
- A hearing has up to 100 sitting days, each with up to 8 sessions, and up to 100 witnesses.
- A day that has passed can't be added as a sitting day. One that's already listed can still have its hours corrected, or be removed.
- Someone who appears twice, or is recalled, is listed twice, and the record tells the two apart by their numbers.
- Taking a witness off the list frees the time that both sides had estimated for them, and removes their days and email address.
- To change a witness's name at all, the secretary has to say whether it's the same person or a substitute. A substitute has the description that's in the form. Putting one in is one entry in the record, and works on a full list.

### Estimates and recorded time
- Estimates are whole minutes for the whole appearance, and may be 0 for a witness whom a side won't question. The timetable says whose are missing. An allowance is 0 until the secretary sets it.
- An estimate that a team was still typing for a witness who has been released, or taken off the list, is dropped when it saves the rest.
- For the first witness who isn't released, the secretary records a date and time, each side's whole minutes on them in all, and whether they're released or part-heard. They can correct anyone's figures, and take back the last witness's, which clears them even if that witness was part-heard before.
- For a part-heard witness, "Record time" opens on the day on which they resume, or the recorded day if no sitting is left, with the time blank and the rest as recorded. It warns of a time that's before the recorded one, and saves it as a correction. "Correct" opens with everything as recorded, and doesn't warn.
- "How much longer?" gives the side's minutes used, and opens with what's still to come, or blank if the side has no estimate for the witness. It takes the fewest and the most whole minutes still needed, both required and in that order, and 0 and 0 means finished. If a colleague has changed what's still to come, the form shows that before it saves.
- While a side has used more than its longest estimate on the part-heard witness, "Still to do" asks its team how much longer it needs. Everyone with a seat sees that line, and for that team it opens the form. A side with no estimate for them is only asked for the estimate.
- Once time is recorded, a side's time left is its allowance less its time used, and never below 0. The totals at the shortest and longest estimates include the time already sat, and the spreadsheet gains columns for what's recorded.

### Windows and flags
- A witness is called as soon as the last has finished, however little of the session is left. If none is left, they're called at the start of the next.
- A part-heard witness resumes at the first sitting minute from their recorded time, and is flagged as if called then. They're never shown as clear: "Part-heard" stands alone if nothing is flagged or awaited. Nothing is awaited for a released witness.
- While a witness's window is provisional, their own screen warns that the times may move later, and the spreadsheet has "No" under "All estimates in".
- A witness flies home after their last available day, or at a time on that day if their side gives one. With no days given, they're shown as awaiting them, so a side uses the note to say that a witness can't come at all.
- A sitting day that's added later counts as unavailable for every witness, until their side ticks it.
- A witness is also flagged if they could have to leave part-heard, could be needed on an earlier day when they're away, or might not be reached or finish before the last sitting ends.
- For a flagged witness, the app suggests the nearest place in the order that lifts their flags and gives nobody a new one. It only tries moving that one witness, suggests no move that rule 9 forbids, and ignores which side calls whom.
- A witness's own window comes with the hearing's name, venue and sitting dates, their name and side, whether they're released or part-heard, their time of release, their worst flag, their available days and those on which they could be needed, their side's note, and the sender's address. They aren't sent the case's number, their place in the order or the estimates, though one who knows the sitting hours can work out the totals.

### The record, typed text and paper
- The record gives each new value, including a side's note on a witness, but never a witness's email address. A note stays there after it's cleared. The opening entry gives each detail that was filled in, and a listing gives the witness's number and any description.
- An account can add up to 5 MB to records in a Singapore day, with each change counted as 1 KB more than its entry. That's nearly 5,000 ordinary changes, or over 100 changes to every estimate in the largest hearing. It can also send up to 5,000 saves in 24 hours, whether or not they change anything.
- A party's, witness's or participant's name, a case number, a venue, a description or a note is refused if it has an invisible character that sets the direction of text: U+202A to U+202E, or U+2066 to U+2069. Text that was saved with one can stay as it is. It's shown without them, even in an earlier entry of the record, and so is an account's name. The spreadsheet's cells have names as they were saved.
- A witness's days, the chart and their keys keep their colors on paper, even without background graphics.
- On paper, a team's own estimates are plain figures, like the other side's. If it has typed changes that aren't saved, they're the figures that the previewed windows follow, and the printout says that it's a preview.
