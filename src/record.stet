// The record of changes, from which each side can tell who moved a window, and when.
import server/backend { Tx, User }
import server/private_rows { Private }
import ../share/direction { isolated }
import ../share/parties { Capacity }
import ./access { Viewer }
import ./rows
import ./state { Entry, State }

// The secretary typed `name`, so it's `address` that tells who the author was.
pub data Line {
  key number: Int,
  at: Moment,
  name: Text,
  address: Text?,
  capacity: Capacity,
  text: Text,
}

// `next` is what to pass as `before` for the following page, if there is one.
pub data RecordPage { lines: List<Line>, next: Text? }

const page_size = 50

// Whether that's the sign-in address of the account that made an entry, or none if it names none.
pub spec fn is_by(db: State, hearing_id: Str, number: Int, address: Text?) -> Bool {
  rows.inside(db.record.row((hearing_id, number))) is some(entry)
    and if entry.author_id is some(author) {
      address == db.addresses.row(author)
    } else {
      address is none
    }
}

export query newest(user: User, db: State, id: Text, before: Text?) -> RecordPage {
  claim if succeeds {
    every it in result.lines { is_by(db, id, it.number, it.address) }
  }

  viewer = access.viewer(db, user, id)
  walk = db.record.all().under(id).reversed()
  page = walk.page(before else "", page_size, (key, _) => key.1)
  RecordPage { lines: page.items.map(number => line(db, viewer, number)), next: page.next }
}

fn line(db: State, viewer: Viewer, number: Int) -> Line {
  claim result.number == number and is_by(db, viewer.hearing_id(), number, result.address)

  stored = db.record.get((viewer.hearing_id(), number)) else panic("no such entry")
  Entry { at, seat, text, author_id } = viewer.entry(stored)
  address = db.sign_in_address(author_id)
  Line { number, at, name: seat.name, address, capacity: seat.capacity, text }
}

// The sign-in address of whoever opened a hearing, which is its first entry.
pub fn opener(db: State, viewer: Viewer) -> Text? { line(db, viewer, 1).address }

pub fn last_change(db: State, viewer: Viewer) -> Moment {
  id = viewer.hearing_id()
  newest_entry =
    db.record.get((id, db.record.count_under(id))) else panic("opening a hearing is recorded")
  viewer.entry(newest_entry).at
}

// Whether every entry is as it was, or else is new, comes last, and is the viewer's own. A function
// that saves and records claims this, since the proof of the store's rule would lose its way there.
pub spec fn adds_only_own(before: State, after: State, tx: Tx, viewer: Viewer) -> Bool {
  id = viewer.hearing_id()
  every key: (Text, Int) {
    identical(after.record.row(key), before.record.row(key))
      or (key.0 == id
        and before.record.count_in(:under(id)) < key.1 <= after.record.count_in(:under(id))
        and after.record.row(key) is some(stored)
        and stored.read(private_rows.read_as(id)) is some(entry)
        and entry.seat == viewer.seat
        and entry.at == tx.now
        and entry.author_id == tx.user_id)
  }
}

pub fn add(edit db: State, tx: Tx, viewer: Viewer, text: Str) {
  claim adds_only_own(old db, db, tx, viewer)

  id = viewer.hearing_id()
  entry = Entry { at: tx.now, seat: viewer.seat, text, author_id: tx.user_id }
  db.record.insert((id, db.record.count_under(id) + 1), Private(id, entry))
}

// What an entry says of a text that someone typed, or none if they left it as it was.
pub fn describe_text(what: Str, former: Str, entered: Str) -> Text? {
  if entered == former { return none }
  if entered.is_empty() { "Cleared {what}." } else { "Changed {what} to “{isolated(entered)}”." }
}

pub fn sentences(parts: [Text?]) -> Text { parts.filter_map(part => part).join(" ") }
