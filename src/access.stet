// Who may see and do what. Queries and mutations get their rows from these functions, and don't
// test the user themselves.
import calls
import server/backend { User }
import server/private_rows { Private, Reader }
import ../share/estimate { Estimates }
import ../share/hearing { Hearing, Witness }
import ../share/parties { BySide, Side }
import ../share/plan { Plan }
import ../share/stay { Stay }
import ./state { Seat, State }
import ./witnesses

// Someone who has a seat in a hearing. Only `viewer` makes one, and it opens that hearing's rows
// alone.
pub check Viewer { pub readonly hearing_id: Text, pub readonly seat: Seat, reader: Reader }

// A stranger gets the same answer whether or not the hearing exists.
const no_such_hearing = "There's no such hearing, or you aren't taking part in it."

pub fn viewer(db: State, user: User, hearing_id: Str) -> Viewer {
  claim succeeds
    == (db.addresses.row(user.id) is some(address) and db.seats.has((hearing_id, address)))
  claim if succeeds { result.reader.owner == hearing_id }

  seat = db.seat_of(user.id, hearing_id) else fail calls.not_found(no_such_hearing)
  Viewer { hearing_id, seat, reader: private_rows.read_as(hearing_id) }
}

pub fn secretary(db: State, user: User, hearing_id: Str) -> Viewer {
  found = viewer(db, user, hearing_id)
  if found.seat.capacity != :secretary {
    fail calls.forbidden("Only the tribunal's secretary can do that.")
  }

  found
}

pub fn team(db: State, user: User, hearing_id: Str, side: Side) -> Viewer {
  found = viewer(db, user, hearing_id)
  if found.seat.capacity.side() != side {
    fail calls.forbidden("Only the {side.name}'s team can do that.")
  }

  found
}

// Returns a witness, if the user is on the team that calls them.
pub fn own_witness(db: State, user: User, hearing_id: Str, witness_id: Str) -> (Viewer, Witness) {
  witness = witnesses.find(viewer(db, user, hearing_id).hearing(db), witness_id)
  (team(db, user, hearing_id, witness.side), witness)
}

pub fn address_of(db: State, user: User) -> Text {
  db.addresses.get(user.id) else panic("an address is saved with each account")
}

// The hearings in which the user has a seat, newest first.
pub fn hearing_ids(db: State, user: User) -> List<Text> {
  db.seats.all_with_key(it => it.address, address_of(db, user)).reversed().keys().map(key => key.0)
}

pub fn Viewer.open<T: Copy + Owned>(self, stored: Private<T>) -> T {
  stored.read(@reader) else panic("that row belongs to another hearing")
}

pub fn Viewer.hearing(self, db: State) -> Hearing {
  @open(db.hearings.get(@hearing_id) else fail calls.not_found(no_such_hearing))
}

pub fn Viewer.estimates(self, db: State, side: Side) -> Estimates {
  @open(db.estimates.get((@hearing_id, side.name)) else return Estimates())
}

pub fn Viewer.stay(self, db: State, witness: Witness) -> Stay {
  @open(db.stays.get(state.witness_key(@hearing_id, witness)) else return Stay {})
}

pub fn Viewer.plan(self, db: State) -> Plan {
  listed = @hearing(db)
  Plan {
    stays: Map.of(listed.witnesses, witness => (witness.id, @stay(db, witness))),
    hearing: listed,
    estimates: BySide {
      claimant: @estimates(db, :claimant),
      respondent: @estimates(db, :respondent),
    },
  }
}

// Each seat, with its address.
pub fn Viewer.seats(self, db: State) -> List<(Text, Seat)> {
  db.seats.all().under(@hearing_id).map(row => (row.key().1, row.value()))
}

// A secretary may remove anyone else, and the others only themselves. So a secretary is always
// left.
pub fn seat_to_remove(db: State, user: User, hearing_id: Str, address: Str) -> Seat {
  if address != address_of(db, user) {
    _ = secretary(db, user, hearing_id)
  } else if viewer(db, user, hearing_id).seat.capacity == :secretary {
    fail calls.forbidden("To hand a hearing over, add another secretary, who can then remove you.")
  }

  db.seats.get((hearing_id, address)) else fail calls.invalid("They've already been removed.")
}
