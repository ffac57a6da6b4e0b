# When the Witness Is Needed

A hearing timetable for a Singapore arbitration, built from both sides' estimates. It gives each witness the earliest and latest time they could be called, and flags anyone who might be called after flying home. Once the hearing is running, the windows count on from what has really happened.

- **The secretary** sets the sitting hours, the witness order and each side's allowance, and can put in a substitute or lift a flag with a suggested move. From the timetable, they record when each witness is released or part-heard, and each side's minutes.
- **Each team** enters its estimates, previewing the windows as it types, and gives its own witnesses' days. While a witness is part-heard, it says from the timetable how much longer it needs, and is reminded if it has run past its estimate.
- **Arbitrators,** like everyone above, follow the timetable and each side's time as they change, print or download it, and read the record of who changed what.
- **A witness** can sign in to see their own window or release, and who sent it.

NOTES.md has the rules.

## What it can't check
- **It takes the secretary's word on times, and doesn't consult its own clock.** A time in the future is accepted if it fits the sittings, and the windows stand still until the next one is recorded.
- **It doesn't guess how much longer a side will be.** One that has run past its estimate counts for nothing more until its team answers, and the witness isn't told that an answer is awaited.
- **It forecasts no tribunal time.** Openings, the tribunal's own questions and delays only move the windows once they're recorded, so they can make a witness later than their window.
- **It takes the secretary's word on whether a new name is the same person or a substitute.** If they call a substitute the same person, the substitute keeps the first witness's estimates, days and shared window. The record gives both names either way.
- **A false hearing can still be sent, and the address is how to tell.** Anyone can open a hearing under a real one's name, and add any address to it or share a window with one. Each window shows its sender's sign-in address, and each hearing on the first screen its opener's. Compare that with the address that you know for them.
- **The secretary alone decides who is on a team,** and types their names. So they can seat a second address of their own under a lawyer's name. The record shows the sign-in address of each entry's author.

## Starting it
    stet run --watch    # serves it at http://127.0.0.1:8081, and needs Node 22.15 or later
    stet prove --thorough && stet test --thorough --scripts

Create an account, with the code that the server prints, and open a hearing. Its timetable lists what to do next. To play a team, add a second address under Participants, and join with that in another browser.

share/ works out the timetable, for both the page and the server. Start reading at share/timetable.stet. src/ is the server, with its rules in state.stet and access.stet, and site/ is the page.

## What's proved
A proof says nothing of a call that panics. Stet's store and its sign-in are taken on trust.

**Of every mutation** (src/state.stet). These are also checked at each save.
- Only a side's own team changes its estimates, or its witnesses' days and email addresses. The secretary can only take a witness off the list, with or without a substitute, which removes their days and address, or delete the whole hearing, which leaves none of its rows in the app's tables. A team is whichever addresses the secretary has seated on it, so this doesn't stop a dishonest secretary.
- A listed witness keeps their side, no two have the same id, and days and addresses are only saved under the witness's own side.
- A witness's email address is always saved with the account that set it.
- A side's longest estimates for the listed witnesses who aren't released never add up to more than its allowance.
- A witness only has recorded time if everyone before them is released. It's in a session or at either end of one, it isn't before the previous release, and the two sides' minutes fit in the sitting time since then.
- A witness with recorded time keeps their place in the order, so they aren't removed, replaced or overtaken.
- Only the secretary changes the sitting hours, the witness list and order, the recorded times, the allowances or who takes part, except that a person may leave.
- A hearing always has a secretary's seat. That doesn't show that its holder can still sign in.
- Each change to a hearing adds to its record. A new entry takes the next number, with its author's account, name and role and the time of the change, and no entry is altered while the hearing exists. What an entry says is only tested.

**Of editing a witness** (src/witnesses.stet). Estimates, days and addresses are saved under a witness's id.
- An edit only gives an id a new name if the secretary said that it's the same person.
- A substitute is listed in the first witness's place and for their side, under an id that nobody on the list had, and the first is no longer listed. That the others stay as they were is only tested.

**Of time and allowances** (share/timekeeping.stet, share/hearing.stet, src/timings.stet and src/estimates.stet).
- Up to the last recorded time, the claimant's, the respondent's and the tribunal's minutes add up to just the minutes sat, and the tribunal's share of each witness is never below 0.
- Recording, correcting or taking back time changes no estimate or allowance.
- A side is over by however much its used and planned time exceed its allowance, and no save of its estimates, of an answer or of the allowances makes that more. That an overrun is always accepted is only tested.
- Once an answer to "How much longer?" is saved, the side's estimates for that witness are its minutes used plus each figure, so what's still to come from it is just what was sent. That an answer which fits is accepted is only tested.
- An answer is only saved if the witness is part-heard, with just the recorded time that was sent with it. That the form sends the time that it opened with is only tested.
- An answer changes no recorded time, and no other estimate of either side.

**Of every timetable** (share/promises.stet, and the claims beside the code). These stop at the values that the page is given to draw.
- A released witness has no window, flags or needed days, and their estimates count for nothing, even if missing. The rest of this list is about the others. For one who is part-heard, being called means resuming, and what's to come from each side is its estimate less its minutes used, and never below 0.
- A witness's earliest and latest times fall in a session, after exactly as much sitting time since the last recorded time, or the start, as the shortest and longest still to come for the earlier witnesses add up to. There's no time only if the sittings run out first. No sitting minute is skipped or counted twice.
- Nobody is called before a time that has been recorded.
- "Released by" is when their questioning ends if everyone takes their longest. The days marked as needed are just those with a minute in which they could be called or questioned, and once their days are given, those marked as away are just the ones on which they'd miss such a minute.
- If everyone keeps to the estimates, with a missing one counted as 0, and the tribunal takes no more time, a witness is called within their window, and isn't needed after their release or on an unmarked day. If they could be called after flying home, that's the status that they get.
- A witness who is "Clear", or just "Part-heard", is there for every minute in which those estimates could have them called or questioned, and the tribunal is still sitting. That holds however long a side takes where it has entered no estimate.
- Nobody is flagged unless they'd miss such a minute, or the sittings could end first.
- Working out a witness's flags takes at most 50 steps for each session, plus a cost that depends only on how many days they've given. The time for a whole timetable and its suggestions isn't proved.

**Of what's sent** (src/rows.stet, access.stet, contacts.stet, hearings.stet, record.stet and privacy.stet). These stop at what a query returns, before it's turned into JSON.
- Everyone with a seat gets the hearing's plan, with each side's own estimates and each witness's own days.
- A notice only goes to the address that's saved for that witness, and has the times, days and status that the saved plan gives for them.
- A window's sender and an entry's author are the address of the account that was saved with it, and a hearing's opener is the author of its first entry. Where no account was saved, no address is sent.
- The first screen is sent at most a page of hearings and a page of notices. That the pages leave none out is only tested.
- Each query that takes a hearing's id gives anyone without a seat the same refusal, whether or not the hearing exists.
- None of those queries tells anyone outside a witness's side their email address. privacy.stet lists the queries by hand, so until a new one is added there, it's only tested, by src/access.tests.
- Apart from the store's rules, only two functions can open a hearing's private rows, and both check who's asking. Its list of participants isn't among those rows.

## What's checked as it runs
- Types refuse a shortest estimate that's over its longest, an answer whose fewest minutes are over its most, a date that's listed twice, and sessions that overlap.
- The store refuses to save an address for a person unless it's the one that they sign in with, or to change it afterward, and lets only staff set someone else's name.
- The store refuses to add a witness to the list if their id already has estimates, days or an address. That's how a substitute is known to start with none.
- The store refuses to change a released witness's estimates, and refuses any change but one to recorded time that would put a side further over.
- The store refuses a change that would take its author over the day's limit on the record.
- A new release doesn't start on saved rows whose longest estimates or recorded times don't fit, or that lack a secretary, list an id twice, or have days or an address under the wrong side.

## What's only tested
- That the list of someone's hearings, and the mutations' replies and refusals, give nothing away, and that saving a witness's address doesn't copy it to where others can read it. src/access.tests plays a scene with and without each secret, and compares all that an outsider is sent. Nothing checks how long a reply takes.
- That a witness is sent only what NOTES.md lists, with nobody's minutes, and every notice that's been shared with them.
- That a mutation accepts and saves what it should, and what its entry in the record says. src/model.tests compares the server with a plain model, and scenes cover stale screens, races, lost replies and crashes.
- That a window's sender only changes when its address does.
- That data from earlier releases opens, and shows "not recorded" where it should. src/upgrade.tests starts on files that two of them saved.
- Which flag a witness gets, if they can't be called after flying home.
- The suggested moves, which are compared with trying every place, and that none moves or passes someone with recorded time.
- Everything on the page, including the chart, "Still to do" and the preview of a change, and the spreadsheet.

## Stet's parts
The page uses the starter's look, data_table, sortable, dialog, menus, tabs, toasts, avatar and icons. It leaves these:
- data_table's grid, since it takes edits a cell at a time, and a team's estimates have to be saved together as one form.
- zoomable, since it would scale the chart's names along with its bars. There's no part for charts, so that's drawn by hand.
- relative_time, since a record needs exact Singapore times.
- combobox's MultiSelect, since a witness's days are easier to check as boxes that all show at once.

## Putting it online
Stet's pages are experimental. Whoever can read the server's data folder can read every hearing.

Each account has a daily limit on what it saves, but anyone can make more accounts, and nothing limits how often they read. If that's abused, set `anyone_may_join` to false in share/joining.stet.

Take a backup before upgrading from a release that recorded no time, since going back to it takes one. Windows that were shared by a release that showed no senders say "not recorded" until their team clears the address and shares them again.

For a hosting service, run `stet release --verify --target x86_64-linux-gnu` and then `stet deploy docker`, which adds a Dockerfile and out/backup. Ship everything in out/, and give it these settings. `stet doc DEPLOY BACKUPS` has the rest.
- HOST=0.0.0.0 serves other machines, and PORT is 8080 by default. HOSTS lists the names that people call it by, separated by commas, such as notes.example.com or a router's nas.lan or nas.fritz.box. The server refuses any other, apart from an address or a local name such as localhost.
- STET_BEHIND_PROXY=https says that a proxy in front of it handles TLS. With no proxy, as on a local network, set it to `none`. Passwords and cookies then travel unencrypted.
- DATA is the folder that it saves in, which has to be on a disk that lasts. After the first start, set DATA_THERE=1, so that it won't start empty if that disk is missing. Back it up with `out/backup --from FOLDER --to NEW_FOLDER`, and never with cp.
- ADMIN_EMAIL and ADMIN_PASSWORD add an admin, who looks after accounts at /people and sees no hearings. The app works without one. Use an address that's yours, since its mail can reset the password. If no admin can sign in, a new address adds another.
- SMTP is the mail relay's HOST:PORT, and SMTP_LOGIN is user:password@HOST if it needs a login. MAIL_FROM is the sender's address, and SITE_URL is where a mail's links lead. Nobody can join without mail, so to try a built server, set SMTP=log, which prints it.
