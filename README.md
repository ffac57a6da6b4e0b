# When the Witness Is Needed

This web app keeps the timetable of a Singapore arbitration. It works out the earliest and latest time that each witness could be called, from both sides' estimates, and flags anyone who might be called after flying home.

The tribunal's secretary sets the sitting hours, the witness order and each side's allowance of time. Each side's team enters its shortest and longest estimate for every witness, and gives its own witnesses' days. Once the hearing is running, the secretary records when each witness is released or part-heard, a team says how much longer it needs, and the windows count on from there. The teams and the arbitrators can follow, print or download the timetable, and read a record of who changed what. A witness can sign in to see just their own window.

## Try it
Start the server with this command, which needs Node 22.15 or later.

    stet run --watch

1. Open http://127.0.0.1:8081, and create an account for Mei, as mei@example.com. No mail is sent, so use the code that the server prints.
2. Press "New hearing", and name the parties Meridian and Halden. Whoever opens a hearing is its secretary.
3. Under "Sitting hours", press "Add days", and add next Monday with the usual sessions, which start at 09:30.
4. Under "Witness order", add Ana and then Ben, both called by the claimant.
5. Under "Estimates", press "Set allowances", and give the claimant 2 hours.
6. Under "Participants", add Clara, as clara@example.com, to the claimant's team.
7. In a private window, create Clara's account with that address, and open the hearing. Under "Estimates", enter 30 to 60 minutes for Ana and 15 to 30 for Ben, and save them.
8. Under "Availability", press "Set days" for Ben, tick the Monday, and say that he has to leave by 10:15.

The timetable now gives Ben a window from 10:00 to 10:30, flags him as "May be called after flying home", and suggests calling him before Ana. "Still to do" lists what's missing, such as the respondent's estimates.

## Finding your way
share/ works out the timetable for both the server, in src/, and the page, in site/. Start reading at share/timetable.stet. NOTES.md has the rules, and AGENTS.md says how to make a change. This command checks everything, in about 15 minutes.

    stet prove --thorough && stet test --thorough --scripts

## Limits
A window is only as good as what people enter.
- The app doesn't consult its own clock. It accepts a recorded time in the future, and the windows stand still until the next one is recorded.
- It counts all the sitting time that's still to come as the two sides'. So openings, the tribunal's own questions and delays can make a witness later than their window.
- A side that has run past its estimate counts for nothing more until its team answers "How much longer?". Meanwhile a window can be too early, and a flag can be missing.
- Correcting a side's minutes downward undoes its answer to that question.
- Someone who is listed twice has separate days for each appearance.
- No move is suggested if it leaves someone a milder flag.

Some things are taken on trust.
- The secretary alone decides who is on a team, and types their names, so they could seat a second address of their own as a lawyer. They also decide whether a witness's new name is the same person, who keeps the estimates, days and shared window.
- Anyone can open a hearing under a real one's name, and add any address to it or share a window with one, without asking. To tell a false one, check the sign-in address that's shown for each hearing's opener, each window's sender and each entry's author.

The page has three known gaps.
- A witness isn't shown the year.
- The list of flags doesn't tell namesakes apart.
- Download can fail if the parties' names pass about 80 Chinese characters.

## What's proved
The proofs say what's true of a change that's saved, and of the values that the page is given to draw. They say nothing of a call that panics, and take Stet's store and its sign-in on trust. `stet prove --list-claims` prints each claim in full.

- **Only the right person changes a hearing.** Only a side's own team changes its estimates, or its witnesses' days and addresses, and only the secretary changes the rest. A person may leave, and the secretary can still remove or replace a witness, whose days and address then go, or delete the hearing, which leaves nothing in the app's tables. A team is whoever the secretary has put on it, so this doesn't stop a dishonest secretary. A hearing always has a secretary, though they may no longer be able to sign in.
- **Each change is added to the record,** with its true account, role and time, and no entry is altered while the hearing exists.
- **A witness keeps their side,** and their estimates, days and address only pass to a new name if the secretary says that it's the same person. A substitute is a new witness, in the first one's place and for their side.
- **Both limits on an allowance hold.** A side's longest estimates for the witnesses who aren't released always fit. No save of estimates, an answer or allowances takes its used and planned time over, or further over.
- **Recorded times fit the sittings and the order,** and each minute up to the last of them counts once, for a side or the tribunal. A witness with recorded time keeps their place, and recording changes no estimate or allowance.
- **An answer to "How much longer?" becomes just what's still to come,** and changes no recorded time or other estimate. It's only saved if the witness is part-heard, with the recorded time that the form sent.
- **A window adds up what's still to come for the earlier witnesses,** from the last recorded time, in sitting minutes. A released witness has no window or flags. The time of release and the days that are marked as needed or away follow from the window. Nobody is flagged unless they'd miss some of that time, or the sittings could end first.
- **A witness can rely on their window, if each side keeps to what's still to come from it, and the tribunal takes no more time of its own.** They're then called within it, aren't needed after their release or on an unmarked day, and are flagged if they could be called after flying home. If they're "Clear" or just "Part-heard", they're there whenever they could be needed. Nobody gets either status while an estimate is missing or overrun for them, or for an earlier witness who isn't released.
- **Only those who take part can read a hearing,** which they're sent as it's saved. Anyone else gets the same refusal whether or not it exists, and a witness's email address only goes to their own side. Those two claims cover the six queries that src/privacy.stet lists by hand, so a new one is only tested until it's added there. Apart from the store's rules, only two functions can open a hearing's rows, and both check who's asking, but that doesn't cover its list of participants.
- **A witness's own window only goes to the address that their team gave,** and agrees with the timetable. A sender's, opener's or author's address is that of the account that was saved, and none is sent if none was.
- **Two costs are bounded.** The first screen is sent at most 12 hearings and 12 windows at a time, and the work of finding one witness's flags grows no faster than the number of sessions. The time for a whole timetable and its suggestions isn't proved.

## What's checked as it runs
Types refuse an estimate or an answer that's backward, a date that's listed twice, and sessions that overlap. The store checks its proved rules again at each save. It also refuses these changes, which no proof rules out:
- It won't save an address for a person but the one that they sign in with, change it afterward, or let anyone but staff set someone else's name.
- It won't list a witness whose id already has estimates, days or an address, which is how a substitute starts with none.
- It won't change a released witness's estimates, or let any change but one to recorded time put a side further over.
- It won't take an author over the day's limit on the record.

A new release doesn't start on saved rows whose longest estimates or recorded times don't fit, or that lack a secretary, list an id twice, or have days or an address under the wrong side.

## What's only tested
- It's only tested that a good change is accepted, is saved as it was typed, and is described rightly in the record. That includes that a substitute leaves the other witnesses as they were, and that a window's sender only changes with its address. src/model.tests compares the server with a plain model, and scenes cover stale screens, races, lost replies and crashes.
- src/access.tests checks that nothing is given away by the list of someone's hearings, by a mutation's reply, or by a copy of a witness's address, as in the record. Nothing checks how long a reply takes.
- Scenes check that a witness is sent every window that's shared with them, and only what NOTES.md lists.
- Tests check which flag a witness gets if they can't be called after flying home, and compare the suggested moves with trying every place.
- src/upgrade.tests opens data that three earlier releases saved.
- The whole page is only tested, with its forms, chart, previews, paging and spreadsheet. So is that "How much longer?" sends the recorded time that it opened with.
- src/typed_text.tests tours the screens and forms, which it lists by hand, with the longest text and with Arabic and Hebrew. In an entry from an earlier release, such a name can still change places with the start of its own description.
- The scripts test/printed_*.sh check the marks, tables and words on paper, for screens that are listed by hand. They only use Chromium, and measure words at the width of A4 portrait inside 1 cm margins, so they don't see where a page ends.

## Stet's parts
The page uses the starter's look, data_table, sortable, dialog, menus, tabs, toasts, avatar and icons. It leaves these:
- data_table's grid, since it takes edits a cell at a time, and a team's estimates have to be saved together as one form.
- zoomable, since it would scale the chart's names along with its bars. There's no part for charts, so that's drawn by hand.
- relative_time, since a record needs exact Singapore times.
- combobox's MultiSelect, since a witness's days are easier to check as boxes that all show at once.

## Putting it online
Stet's pages are experimental. Whoever can read the server's data folder can read every hearing.

Each account has a daily limit on what it saves, but anyone can make more accounts, and nothing limits how often they read. If that's abused, set `anyone_may_join` to false in share/joining.stet.

Take a backup before upgrading from a release that recorded no time, since going back to it takes one. Windows that were shared by a release that showed no senders say "not recorded" until their team clears the address and shares them again.

For a hosting service, run `stet release --verify --target x86_64-linux-gnu` and then `stet deploy docker`, which adds a Dockerfile and out/backup. Ship everything in out/, and give it these settings. `stet doc DEPLOY BACKUPS` has the rest.
- HOST=0.0.0.0 serves other machines, and PORT is 8080 by default. HOSTS lists the names that people call it by, separated by commas, such as notes.example.com or a router's nas.lan or nas.fritz.box. The server refuses any other, apart from an address or a local name such as localhost.
- STET_BEHIND_PROXY=https says that a proxy in front of it handles TLS. With no proxy, as on a local network, set it to `none`. Passwords and cookies then travel unencrypted.
- DATA is the folder that it saves in, which has to be on a disk that lasts. After the first start, set DATA_THERE=1, so that it won't start empty if that disk is missing. Back it up with `out/backup --from FOLDER --to NEW_FOLDER`, and never with cp.
- ADMIN_EMAIL and ADMIN_PASSWORD add an admin, who looks after accounts at /people and sees no hearings. The app works without one. Use an address that's yours, since its mail can reset the password. If no admin can sign in, a new address adds another.
- SMTP is the mail relay's HOST:PORT, and SMTP_LOGIN is user:password@HOST if it needs a login. MAIL_FROM is the sender's address, and SITE_URL is where a mail's links lead. Nobody can join without mail, so to try a built server, set SMTP=log, which prints it.
