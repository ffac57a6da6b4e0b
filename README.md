# When the Witness Is Needed

A hearing timetable for a Singapore arbitration, built from both sides' estimates. It gives each witness the earliest and latest time they could be called, and flags anyone who might be called after flying home.

- **The secretary** sets the sitting hours, the witness order and each side's allowance, and can lift a flag with a suggested move.
- **Each team** enters its estimates, previewing the windows as it types, and gives its own witnesses' days.
- **Arbitrators,** like everyone above, follow the timetable as it changes, print or download it, and read the record of who changed what.
- **A witness** can sign in to see their own window.

NOTES.md has the rules, and the questions that the spec leaves open.

## Starting it
    stet run --watch    # serves it at http://127.0.0.1:8081, and needs Node 22.15 or later
    stet prove --thorough && stet test --thorough --scripts

Create an account, with the code that the server prints, and open a hearing. Its timetable lists what to do next. To play a team, add a second address under Participants, and join with that in another browser.

share/ works out the timetable, for both the page and the server. Start reading at share/timetable.stet. src/ is the server, with its rules in state.stet and access.stet, and site/ is the page.

## What's proved
For every mutation, taking Stet's store on trust:
- Only a side's own team changes its estimates, or its witnesses' days and email addresses. The secretary can only take a witness off the list, or delete the whole hearing, which leaves none of its rows in the app's tables.
- A side's longest estimates for the listed witnesses never add up to more than its allowance.
- Only the secretary changes the sitting hours, the witness list and order, the allowances or who takes part, except that a person may leave.
- Each change to a hearing adds to its record, and no entry is altered while the hearing exists. What an entry says is only tested.

For any hearing that the timetable's code is given:
- A witness's earliest and latest times fall in a session, after exactly as much sitting time as both sides' earlier shortest and longest estimates add up to. There's no time only if the sittings run out first.
- If the earlier witnesses keep to their estimates, the next is called within their window.
- A witness is flagged for flying home if any sitting minute of their window comes after they've left.
- Once there are sitting days, a witness who has available days and no flag is there for every minute in which they could be called or questioned.

Types check on every save that no shortest estimate is over its longest, and that no sessions overlap.

## What's only tested
- That strangers can't see a hearing, that a witness sees only their own window, and that their address stays with their side. A hearing's rows, apart from its list of participants, are private, and the functions that open them are proved to check who's asking. The replies are tested by calling each export as an outsider.
- That nobody is flagged needlessly, that a missing estimate keeps a witness from being clear, the time of release, and the suggested moves. Flags and moves are compared with slow, plain models.
- That a mutation accepts and saves what it should, and that saved rows are read back into the right timetable. That includes stale screens, races, lost replies and crashes.
- Everything on the page, and the spreadsheet.

## Stet's parts
The page uses the starter's look, data_table, sortable, dialog, menus, tabs, toasts, avatar and icons. It leaves these:
- data_table's grid, since it takes edits a cell at a time, and a team's estimates have to be saved together as one form.
- zoomable, since it would scale the chart's names along with its bars. There's no part for charts, so that's drawn by hand.
- relative_time, since a record needs exact Singapore times.
- combobox's MultiSelect, since a witness's days are easier to check as boxes that all show at once.

## Putting it online
Stet's pages are experimental. Whoever can read the server's data folder can read every hearing.

For a hosting service, run `stet release --verify --target x86_64-linux-gnu` and then `stet deploy docker`, which adds a Dockerfile and out/backup. Ship everything in out/, and give it these settings. `stet doc DEPLOY BACKUPS` has the rest.
- HOST=0.0.0.0 serves other machines, and PORT is 8080 by default. HOSTS lists the names that people call it by, separated by commas, such as notes.example.com or a router's nas.lan or nas.fritz.box. The server refuses any other, apart from an address or a local name such as localhost.
- STET_BEHIND_PROXY=https says that a proxy in front of it handles TLS. With no proxy, as on a local network, set it to `none`. Passwords and cookies then travel unencrypted.
- DATA is the folder that it saves in, which has to be on a disk that lasts. After the first start, set DATA_THERE=1, so that it won't start empty if that disk is missing. Back it up with `out/backup --from FOLDER --to NEW_FOLDER`, and never with cp.
- ADMIN_EMAIL and ADMIN_PASSWORD add an admin, who looks after accounts at /people and sees no hearings. The app works without one. Use an address that's yours, since its mail can reset the password. If no admin can sign in, a new address adds another.
- SMTP is the mail relay's HOST:PORT, and SMTP_LOGIN is user:password@HOST if it needs a login. MAIL_FROM is the sender's address, and SITE_URL is where a mail's links lead. Nobody can join without mail, so to try a built server, set SMTP=log, which prints it.
