// Opening a hearing, and finding the ones that someone takes part in.
import calls { Edit }
import server/backend { Tx, User }
import server/private_rows { Private }
import ../share/hearing { Details, Hearing }
import ../share/parties { Capacity }
import ./access
import ./state { Seat, State }

// `capacity` and `address` are the user's own.
pub data Summary { key id: Text, details: Details, capacity: Capacity, address: Text }

export query mine(user: User, db: State) -> List<Summary> {
  access.hearing_ids(db, user).map(id => summary(user, db, id))
}

export query summary(user: User, db: State, id: Text) -> Summary {
  viewer = access.viewer(db, user, id)
  Summary {
    id,
    details: viewer.hearing(db).details,
    capacity: viewer.seat.capacity,
    address: access.address_of(db, user),
  }
}

// Makes the user the secretary of a new hearing, and returns its id.
export mutation open(user: User, edit db: State, edit tx: Tx, details: Details) -> Text {
  id = tx.new_id()
  name = db.names.get(user.id) else panic("a name is saved with each account")
  db.hearings.insert(id, Private(id, Hearing { details }))
  db.seats.insert((id, access.address_of(db, user)), Seat { name, capacity: :secretary })
  id
}

export mutation set_details(
  user: User,
  edit db: State,
  id: Text,
  change: Edit<Details>,
) -> Details {
  var saved = access.secretary(db, user, id).hearing(db)
  saved.details = change.over(saved.details)
  db.hearings.put(id, Private(id, saved))
  saved.details
}
