// Opening a hearing, and finding the ones that someone takes part in.
import calls { Edit, Seen }
import time
import server/backend { Tx, User }
import server/private_rows { Private }
import ../share/direction { isolated }
import ../share/hearing { Details, Hearing }
import ../share/paging { PageNumber, Paged }
import ../share/parties { Capacity, Side }
import ../share/timekeeping
import ../share/timetable
import ../share/wording
import ./access { Viewer }
import ./allowance_limits
import ./record
import ./rows
import ./state { Seat, State }
import ./typed_text
import ./witness_lists { may_become }

// `capacity` and `address` are the user's own, and `seated` has the capacities that anyone holds.
pub data Summary {
  key id: Text,
  details: Details,
  capacity: Capacity,
  address: Text,
  seated: List<Capacity>,
  changed_at: Moment,
}

// `dates` are the sitting days, `flagged` counts witnesses, and `opener` is a sign-in address.
pub data Listing { summary: Summary, dates: List<time.Date>, flagged: Int, opener: Text? }

export query mine(user: User, db: State, page: PageNumber) -> Paged<Listing> {
  claim if succeeds { result.items.size <= paging.page_size }
  claim if succeeds {
    every listing in result.items { record.is_by(db, listing.summary.id, 1, listing.opener) }
  }

  ids = paging.page_of(access.hearing_ids(db, user), page)
  items = ids.items.map(id => {
    viewer = access.viewer(db, user, id)
    (plan, opener) = (viewer.plan(db), record.opener(db, viewer))
    flagged = timetable.appearances(plan).count(it => it.status() is :flagged(_))
    Listing { summary: summary(user, db, id), dates: plan.hearing.dates(), flagged, opener }
  })

  Paged { items, has_more: ids.has_more }
}

export query summary(user: User, db: State, id: Text) -> Summary {
  viewer = access.viewer(db, user, id)
  seats = viewer.seats(db)
  Summary {
    id,
    details: viewer.hearing(db).details,
    capacity: viewer.seat.capacity,
    address: access.address_of(db, user),
    seated: Capacity.all.filter(held => seats.any(((_, seat)) => seat.capacity == held)),
    changed_at: record.last_change(db, viewer),
  }
}

// Makes the user the secretary of a new hearing, and returns its id.
export mutation open(user: User, edit db: State, edit tx: Tx, details: Details) -> Text {
  check_details(details, none)
  id = tx.new_id()
  if db.hearings.has(id) { panic("a new id is never in use") }
  name = db.names.get(user.id) else panic("a name is saved with each account")
  db.seats.insert((id, access.address_of(db, user)), Seat { name, capacity: :secretary })
  put(edit db, tx, access.viewer(db, user, id), Hearing { details }, describe_opening(details))
  id
}

fn check_details(details: Details, former: Details?) {
  // A new field won't compile until it's listed here.
  Details { claimant, respondent, reference, venue } = details
  typed_text.check("claimant", claimant, former: former?.claimant else "")
  typed_text.check("respondent", respondent, former: former?.respondent else "")
  typed_text.check("reference", reference, former: former?.reference else "")
  typed_text.check("venue", venue, former: former?.venue else "")
}

fn describe_opening(details: Details) -> Text {
  // A new field won't compile until it's listed here.
  Details { claimant, respondent, reference, venue } = details
  fields: List<(Str, Str)> = [
    ("the claimant", claimant),
    ("the respondent", respondent),
    ("the case number", reference),
    ("the venue", venue),
  ]
  given = fields
    .filter(((_, typed)) => not typed.is_blank())
    .map(((what, typed)) => Text("{what} “{isolated(typed)}”"))
  last = given.size - 1
  "Opened the hearing, with {given[..last].join(", ")} and {given[last]}."
}

export mutation set_details(
  user: User,
  edit db: State,
  edit tx: Tx,
  id: Text,
  change: Edit<Details>,
) -> Details {
  secretary = access.secretary(db, user, id)
  saved = secretary.hearing(db)
  details = change.over(saved.details)
  check_details(details, saved.details)
  description = describe_changes(saved.details, details)
  save(edit db, tx, secretary, Hearing { ..saved, details }, description)
  details
}

fn describe_changes(former: Details, details: Details) -> Text {
  // A new field won't compile until it's listed here.
  Details { claimant, respondent, reference, venue } = details
  record.sentences([
    record.describe_text("the claimant's name", former.claimant, claimant),
    record.describe_text("the respondent's name", former.respondent, respondent),
    record.describe_text("the case number", former.reference, reference),
    record.describe_text("the venue", former.venue, venue),
  ])
}

export mutation delete(user: User, edit db: State, id: Text, seen: Seen<Details>) {
  seen.check_unchanged(access.secretary(db, user, id).hearing(db).details)
  db.hearings.remove(id)
  _ = db.seats.remove_range(:under(id))
  _ = db.estimates.remove_range(:under(id))
  _ = db.stays.remove_range(:under(id))
  _ = db.contacts.remove_range(:under(id))
  _ = db.record.remove_range(:under(id))
}

// Saves and records what a secretary has done, unless it changes nothing.
pub fn save(edit db: State, tx: Tx, secretary: Viewer, changed: Hearing, description: Str) {
  proved require may_become(
    state.witnesses_in(db.hearings.row(secretary.hearing_id())),
    changed.witnesses,
  )

  saved = secretary.hearing(db)
  check_places(saved, changed)
  if changed != saved { put(edit db, tx, secretary, changed, description) }
}

fn check_places(saved: Hearing, changed: Hearing) {
  claim succeeds == timekeeping.keeps_places(saved.witnesses, changed.witnesses)

  heard = timekeeping.displaced(saved.witnesses, changed.witnesses) else return
  fail calls.invalid(
    "{saved.name_of(heard)} has recorded time, so can't be moved, removed or replaced, and nobody can be moved ahead of them."
  )
}

fn put(edit db: State, tx: Tx, secretary: Viewer, changed: Hearing, description: Str) {
  claim if succeeds { db.is_within_allowance(secretary.hearing_id(), :claimant) }
  claim if succeeds { db.is_within_allowance(secretary.hearing_id(), :respondent) }
  claim if succeeds {
    state.witnesses_in(db.hearings.row(secretary.hearing_id())) == changed.witnesses
  }

  claim if succeeds { db.has_sound_times(secretary.hearing_id()) }
  claim if succeeds {
    rows.inside(db.hearings.row(secretary.hearing_id())) is some(saved)
      and identical(saved, changed)
  }

  claim db.hearings.differs_only_at(old db.hearings, secretary.hearing_id())

  if timekeeping.objection(changed) is some(reason) { fail calls.invalid(reason) }
  allowance_limits.check_longest_fit(changed, :claimant, secretary.estimates(db, :claimant))
  allowance_limits.check_longest_fit(changed, :respondent, secretary.estimates(db, :respondent))
  id = secretary.hearing_id()
  db.hearings.put(id, Private(id, changed))
  record.add(edit db, tx, secretary, description)
}
