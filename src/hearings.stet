// Finding the hearings that someone takes part in, and opening, renaming and deleting one.
import calls { Edit, Seen }
import time
import server/backend { Tx, User }
import ../share/hearing { Details, Hearing }
import ../share/paging { PageNumber, Paged }
import ../share/parties { Capacity }
import ../share/timetable
import ./access
import ./hearing_changes
import ./hearing_details
import ./record
import ./state { Seat, State }

// `capacity` and `address` are the user's own, and `seated` has the capacities that anyone holds.
pub data Summary {
  key id: Text,
  details: Details,
  capacity: Capacity,
  address: Text,
  seated: List<Capacity>,
  changed_at: Moment,
}

// `dates` are the sitting days, `flagged` counts witnesses, and `opener` is a sign-in address.
pub data Listing { summary: Summary, dates: List<time.Date>, flagged: Int, opener: Text? }

export query mine(user: User, db: State, page: PageNumber) -> Paged<Listing> {
  claim if succeeds { result.items.size <= paging.page_size }
  claim if succeeds {
    every listing in result.items { record.is_by(db, listing.summary.id, 1, listing.opener) }
  }

  ids = paging.page_of(access.hearing_ids(db, user), page)
  items = ids.items.map(id => {
    viewer = access.viewer(db, user, id)
    (plan, opener) = (viewer.plan(db), record.opener(db, viewer))
    flagged = timetable.appearances(plan).count(it => it.status() is :flagged(_))
    Listing { summary: summary(user, db, id), dates: plan.hearing.dates(), flagged, opener }
  })

  Paged { items, has_more: ids.has_more }
}

export query summary(user: User, db: State, id: Text) -> Summary {
  viewer = access.viewer(db, user, id)
  seats = viewer.seats(db)
  Summary {
    id,
    details: viewer.hearing(db).details,
    capacity: viewer.seat.capacity,
    address: access.address_of(db, user),
    seated: Capacity.all.filter(held => seats.any(((_, seat)) => seat.capacity == held)),
    changed_at: record.last_change(db, viewer),
  }
}

// Makes the user the secretary of a new hearing, and returns its id.
export mutation open(user: User, edit db: State, edit tx: Tx, details: Details) -> Text {
  hearing_details.check(none, details)
  id = tx.new_id()
  if db.hearings.has(id) { panic("a new id is never in use") }
  name = db.names.get(user.id) else panic("a name is saved with each account")
  db.seats.insert((id, access.address_of(db, user)), Seat { name, capacity: :secretary })
  description = hearing_details.describe_opening(details)
  hearing_changes.put(edit db, tx, access.viewer(db, user, id), Hearing { details }, description)
  id
}

export mutation set_details(
  user: User,
  edit db: State,
  edit tx: Tx,
  id: Text,
  change: Edit<Details>,
) -> Details {
  secretary = access.secretary(db, user, id)
  saved = secretary.hearing(db)
  details = change.over(saved.details)
  hearing_details.check(saved.details, details)
  description = hearing_details.describe_changes(saved.details, details)
  hearing_changes.save(edit db, tx, secretary, Hearing { ..saved, details }, description)
  details
}

export mutation delete(user: User, edit db: State, id: Text, seen: Seen<Details>) {
  seen.check_unchanged(access.secretary(db, user, id).hearing(db).details)
  db.hearings.remove(id)
  _ = db.seats.remove_range(:under(id))
  _ = db.estimates.remove_range(:under(id))
  _ = db.stays.remove_range(:under(id))
  _ = db.contacts.remove_range(:under(id))
  _ = db.record.remove_range(:under(id))
}
