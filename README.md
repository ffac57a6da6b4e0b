# When the Witness Is Needed

A hearing timetable for a Singapore arbitration, built from both sides' estimates. It gives each witness the earliest and latest time they could be called, and flags anyone who might be called after flying home. Once the hearing is running, the windows count on from what has really happened.

- **The secretary** sets the sitting hours, the witness order and each side's allowance, and can put in a substitute or lift a flag with a suggested move. From the timetable, they record when each witness is released or part-heard, and each side's minutes.
- **Each team** enters its estimates, previewing the windows as it types, and gives its own witnesses' days. While a witness is part-heard, it says from the timetable how much longer it needs, and is reminded if it has run past its estimate.
- **Arbitrators,** like everyone above, follow the timetable and each side's time as they change, print or download it, and read the record of who changed what.
- **A witness** can sign in to see their own window or release, and who sent it.

NOTES.md has the rules.

## What it can't check
- **It takes the secretary's word on times, and doesn't consult its own clock.** A time in the future is accepted if it fits the sittings, and the windows stand still until the next one is recorded. "Record time" warns of a time that's before a part-heard witness's recorded one, but saves it.
- **It doesn't guess how much longer a side will be.** One that has run past its estimate counts for nothing more until its team answers. Meanwhile the windows are provisional, and may be too early.
- **It forecasts no tribunal time.** Openings, the tribunal's own questions and delays only move the windows once they're recorded, so they can make a witness later than their window.
- **It takes the secretary's word on whether a new name is the same person or a substitute.** If they call a substitute the same person, the substitute keeps the first witness's estimates, days and shared window. The record gives both names either way.
- **A false hearing can still be sent, and the address is how to tell.** Anyone can open a hearing under a real one's name, and add any address to it or share a window with one. Each window shows its sender's sign-in address, and each hearing on the first screen its opener's. Compare that with the address that you know for them.
- **The secretary alone decides who is on a team,** and types their names. So they can seat a second address of their own under a lawyer's name. The record shows the sign-in address of each entry's author.

## Starting it
    stet run --watch    # serves it at http://127.0.0.1:8081, and needs Node 22.15 or later
    stet prove --thorough && stet test --thorough --scripts

Create an account, with the code that the server prints, and open a hearing. Its timetable lists what to do next. To play a team, add a second address under Participants, and join with that in another browser.

share/ works out the timetable, for both the page and the server. Start reading at share/timetable.stet. src/ is the server, with its rules in state.stet and access.stet, and site/ is the page.

## What's proved
The proofs have the same limits throughout.
- They say what's true of a change that's saved. That a good change is accepted is only tested, and so is that it's saved as it was typed, unless a rule below says so.
- They stop at the values that the server sends and the page is given to draw. The forms, the screens and the spreadsheet are only tested.
- They say nothing of a call that panics, and take Stet's store and its sign-in on trust.

**Who can change what** (src/state.stet). These are also checked at each save.
- Only a side's own team changes its estimates, or its witnesses' days and email addresses. The secretary can still remove or replace a witness, whose days and address then go, or delete the whole hearing. A team is whoever the secretary has put on it, so this doesn't stop a dishonest secretary.
- Only the secretary changes the sitting hours, the witness list and order, the recorded times, the allowances or who takes part, except that a person may leave.
- A hearing always has a secretary, though that doesn't show that they can still sign in.
- A witness never changes sides, and their days and address are saved for them alone. Their address is always saved with the account that set it.
- Each change to a hearing adds an entry to the end of its record, with the true account, role and time. No entry is altered while the hearing exists. What an entry says is only tested.
- A deleted hearing leaves nothing in the app's tables.

**Substitutes** (src/witnesses.stet).
- A witness's estimates, days and address only pass to a new name if the secretary says that it's the same person.
- A substitute is a new witness, in the first one's place and for their side, and the first is taken off the list. That they start with nothing is checked at each save. That the other witnesses stay as they were is only tested.

**Time and allowances** (src/state.stet, timings.stet and estimates.stet, and share/timekeeping.stet and hearing.stet).
- A side's longest estimates for the witnesses who aren't released never add up to more than its allowance.
- No save of estimates, an answer or allowances takes a side's used and planned time over its allowance, or further over.
- A witness only has recorded time if everyone before them is released. It's in a session or at either end of one, it isn't before the previous release, and the two sides' minutes fit in the sitting time since then.
- A witness with recorded time isn't moved, removed, replaced or overtaken.
- Up to the last recorded time, the claimant's, the respondent's and the tribunal's minutes add up to just the minutes sat, and the tribunal's share of a witness is never below 0.
- Recording, correcting or taking back time changes no estimate or allowance.

**"How much longer?"** (src/estimates.stet).
- An answer makes the side's estimates for that witness its minutes used plus each figure. So what's still to come is just what was sent, until the estimate or the recorded time changes again.
- It changes no recorded time, and no other estimate of either side.
- It's only saved if the witness is part-heard, and their recorded time is still the one that the form sent. That the form sends the time that it opened with is only tested.

**How the windows are worked out** (share/timetable.stet, calendar.stet and flags.stet). A part-heard witness counts as called when they resume.
- A released witness has no window, flags or needed days, and their estimates count for nothing.
- What's still to come from a side is its estimate less its minutes used, and never below 0. A missing estimate counts as 0.
- A witness's earliest time adds up the shortest that's still to come for the earlier witnesses, and their latest time the longest. Both count on from the last recorded time, or else the start, and count each sitting minute once. There's no time only if the sittings run out first.
- Nobody is called before a time that has been recorded.
- "Released by" is when their questioning ends if everyone takes their longest.
- A day is marked as needed just if they could be called or questioned on it. Once their days are given, it's marked as away just if they'd miss some of that time.
- Nobody is flagged unless they'd miss some of that time, or the sittings could end first.
- The work of finding one witness's flags grows no faster than the number of sessions. The time for a whole timetable and its suggestions isn't proved.

**What a witness can rely on** (share/promises.stet). Except where they say otherwise, these only hold if each side keeps to what's still to come from it, and the tribunal takes no more time of its own. A side that has run past its estimate has nothing still to come, so until its team answers, a window can be too early and a flag can be missing.
- They're called within their window, and aren't needed after their release or on an unmarked day.
- If they could be called after flying home, that's the status that they get.
- If they're "Clear", or just "Part-heard", they're there for every minute in which they could be called or questioned, and the tribunal is still sitting. That holds however long a side takes if its estimate is missing, or it has already run past it.
- Nobody gets either status while an estimate is missing for them, or for an earlier witness who isn't released, or while a side has used more than its longest estimate on the part-heard witness. Those are just the cases in which a witness who isn't released has a provisional window.

**Who is sent what** (src/access.stet, rows.stet, contacts.stet, hearings.stet, record.stet and privacy.stet).
- Everyone who takes part is sent the hearing as it's saved, with both sides' estimates and every witness's days.
- A witness's own window only goes to the address that their team gave, and has the same times, days and status as the timetable.
- The address that's shown for a window's sender, a hearing's opener or an entry's author is that of the account that was saved with it. Where none was saved, no address is sent.
- The first screen is sent at most 12 hearings and 12 windows at a time. That the pages leave none out is only tested.
- Anyone who asks to read a hearing that they aren't in gets the same refusal, whether or not it exists.
- When someone reads a hearing, a witness's saved email address only goes to that witness's own side. That saving one doesn't also copy it elsewhere, such as into the record, is only tested.
- Those last two cover the six queries that privacy.stet lists by hand, which are all that take a hearing's id today. A new one is only tested, by src/access.tests, until it's added there.
- Apart from the store's own rules, the server can only get at a hearing's saved data through two functions, and both check who's asking. That doesn't cover its list of participants.

## What's checked as it runs
- Types refuse a shortest estimate that's over its longest, an answer whose fewest minutes are over its most, a date that's listed twice, and sessions that overlap.
- The store refuses to save an address for a person unless it's the one that they sign in with, or to change it afterward, and lets only staff set someone else's name.
- The store refuses to add a witness to the list if their id already has estimates, days or an address. That's how a substitute is known to start with none.
- The store refuses to change a released witness's estimates, and refuses any change but one to recorded time that would put a side further over.
- The store refuses a change that would take its author over the day's limit on the record.
- A new release doesn't start on saved rows whose longest estimates or recorded times don't fit, or that lack a secretary, list an id twice, or have days or an address under the wrong side.

## What's only tested
- That the list of someone's hearings, and the mutations' replies and refusals, give nothing away, and that saving a witness's address doesn't copy it to where others can read it. src/access.tests plays a scene with and without each secret, and compares all that an outsider is sent. Nothing checks how long a reply takes.
- That a witness is sent only what NOTES.md lists, with nobody's minutes, and every notice that's been shared with them.
- That a mutation accepts and saves what it should, and what its entry in the record says. src/model.tests compares the server with a plain model, and scenes cover stale screens, races, lost replies and crashes.
- That a window's sender only changes when its address does.
- That data from earlier releases opens, and shows "not recorded" where it should. src/upgrade.tests starts on files that three of them saved.
- Which flag a witness gets, if they can't be called after flying home.
- The suggested moves, which are compared with trying every place, and that none moves or passes someone with recorded time.
- Everything on the page, including the chart, "Still to do" and the preview of a change, and the spreadsheet.
- That typed text fits the screen, and doesn't turn round what's beside it. src/typed_text.tests tours the screens and forms, which it lists by hand, with the longest text and with Arabic and Hebrew. An entry from an earlier release doesn't mark where its typed text ends, so there an Arabic or Hebrew name can still change places with the start of its own description.
- That the marks on days, charts and keys are printed without background graphics. test/printed_marks.sh prints from Chromium, and no other browser has been tried.
- That words, times and numbers are whole on paper, and every column fits. test/printed_tables.sh reads back one hearing's tables, and test/printed_words.sh checks the screens, which it lists by hand, of hearings that it draws. Both measure Chromium's print layout at the width of A4 portrait inside 1 cm margins, so they don't see where a sheet ends.

## Stet's parts
The page uses the starter's look, data_table, sortable, dialog, menus, tabs, toasts, avatar and icons. It leaves these:
- data_table's grid, since it takes edits a cell at a time, and a team's estimates have to be saved together as one form.
- zoomable, since it would scale the chart's names along with its bars. There's no part for charts, so that's drawn by hand.
- relative_time, since a record needs exact Singapore times.
- combobox's MultiSelect, since a witness's days are easier to check as boxes that all show at once.

## Putting it online
Stet's pages are experimental. Whoever can read the server's data folder can read every hearing.

Each account has a daily limit on what it saves, but anyone can make more accounts, and nothing limits how often they read. If that's abused, set `anyone_may_join` to false in share/joining.stet.

Take a backup before upgrading from a release that recorded no time, since going back to it takes one. Windows that were shared by a release that showed no senders say "not recorded" until their team clears the address and shares them again.

For a hosting service, run `stet release --verify --target x86_64-linux-gnu` and then `stet deploy docker`, which adds a Dockerfile and out/backup. Ship everything in out/, and give it these settings. `stet doc DEPLOY BACKUPS` has the rest.
- HOST=0.0.0.0 serves other machines, and PORT is 8080 by default. HOSTS lists the names that people call it by, separated by commas, such as notes.example.com or a router's nas.lan or nas.fritz.box. The server refuses any other, apart from an address or a local name such as localhost.
- STET_BEHIND_PROXY=https says that a proxy in front of it handles TLS. With no proxy, as on a local network, set it to `none`. Passwords and cookies then travel unencrypted.
- DATA is the folder that it saves in, which has to be on a disk that lasts. After the first start, set DATA_THERE=1, so that it won't start empty if that disk is missing. Back it up with `out/backup --from FOLDER --to NEW_FOLDER`, and never with cp.
- ADMIN_EMAIL and ADMIN_PASSWORD add an admin, who looks after accounts at /people and sees no hearings. The app works without one. Use an address that's yours, since its mail can reset the password. If no admin can sign in, a new address adds another.
- SMTP is the mail relay's HOST:PORT, and SMTP_LOGIN is user:password@HOST if it needs a login. MAIL_FROM is the sender's address, and SITE_URL is where a mail's links lead. Nobody can join without mail, so to try a built server, set SMTP=log, which prints it.
