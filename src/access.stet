// Who may see and do what. Queries and mutations get their rows from these functions, and don't
// test the user themselves.
import calls
import email { Email }
import server/backend { User }
import server/private_rows { Private, Reader }
import ../share/estimate { Estimates }
import ../share/hearing { Hearing, Witness }
import ../share/notice { Notice }
import ../share/parties { Side }
import ../share/plan { Plan }
import ../share/stay { Stay }
import ./rows
import ./state { Entry, Seat, Sharing, State, WitnessKey }
import ./witnesses

// Someone who has a seat in a hearing. Only `viewer` makes one, and it opens that hearing's rows
// alone.
pub check Viewer { pub readonly seat: Seat, reader: Reader }

pub fn Viewer.hearing_id(self) -> Str { @reader.owner }

pub fn viewer(db: State, user: User, hearing_id: Str) -> Viewer {
  claim succeeds
    == (db.addresses.row(user.id) is some(address) and db.seats.has((hearing_id, address)))
  claim if succeeds { result.reader.owner == hearing_id }
  claim if succeeds { db.seat_of(user.id, hearing_id) == result.seat }

  seat = db.seat_of(user.id, hearing_id) else fail rows.no_such_hearing()
  Viewer { seat, reader: private_rows.read_as(hearing_id) }
}

pub fn secretary(db: State, user: User, hearing_id: Str) -> Viewer {
  found = viewer(db, user, hearing_id)
  if found.seat.capacity != :secretary {
    fail calls.forbidden("Only the tribunal's secretary can do that.")
  }

  found
}

pub fn Viewer.acts_for(self, side: Side) -> Bool { @seat.capacity.side() == side }

pub fn team(db: State, user: User, hearing_id: Str, side: Side) -> Viewer {
  found = viewer(db, user, hearing_id)
  if not found.acts_for(side) {
    fail calls.forbidden("Only the {side.name}'s team can do that.")
  }

  found
}

// Returns a witness, if the user is on the team that calls them.
pub fn own_witness(db: State, user: User, hearing_id: Str, witness_id: Str) -> (Viewer, Witness) {
  witness = witnesses.find(viewer(db, user, hearing_id).hearing(db), witness_id)
  (team(db, user, hearing_id, witness.side), witness)
}

// A secretary may remove anyone else, and the others only themselves. So a secretary is always
// left.
pub fn seat_to_remove(db: State, user: User, hearing_id: Str, address: Str) -> Seat {
  if address != address_of(db, user) {
    _ = secretary(db, user, hearing_id)
  } else if viewer(db, user, hearing_id).seat.capacity == :secretary {
    fail calls.forbidden("To hand a hearing over, add another secretary, who can then remove you.")
  }

  db.seats.get((hearing_id, address)) else fail calls.invalid("They've already been removed.")
}

pub fn address_of(db: State, user: User) -> Text {
  db.addresses.get(user.id) else panic("an address is saved with each account")
}

// The hearings in which the user has a seat, newest first.
pub fn hearing_ids(db: State, user: User) -> List<Text> {
  db.seats.all_with_key(it => it.address, address_of(db, user)).reversed().keys().map(key => key.0)
}

// ## What a participant may read

pub fn Viewer.entry(self, stored: Private<Entry>) -> Entry { rows.open(@reader, stored) }

pub fn Viewer.hearing(self, db: State) -> Hearing { rows.read_hearing(db, @reader) }

pub fn Viewer.estimates(self, db: State, side: Side) -> Estimates {
  rows.read_estimates(db, @reader, side)
}

pub fn Viewer.stay(self, db: State, witness: Witness) -> Stay {
  rows.read_stay(db, @reader, witness)
}

pub fn Viewer.plan(self, db: State) -> Plan { rows.read_plan(db, @reader) }

// Only a witness's own side is told their address.
pub fn Viewer.email_of(self, db: State, witness: Witness) -> Email? {
  claim if result is not none { @seat.capacity == witness.side.team() }

  if not @acts_for(witness.side) { return none }
  rows.open(@reader, try db.contacts.get(state.witness_key(@hearing_id(), witness))).address
}

// Each seat, with its address.
pub fn Viewer.seats(self, db: State) -> List<(Text, Seat)> {
  db.seats.all().under(@hearing_id()).map(row => (row.key().1, row.value()))
}

// ## What a witness may read

// The appearances that a team has shared with the user.
pub fn witness_keys(db: State, user: User) -> List<WitnessKey> {
  db.contacts.all_with_key(it => it.address, address_of(db, user)).keys()
}

pub spec fn is_shared_with(db: State, user: User, key: WitnessKey) -> Bool {
  rows.inside(db.contacts.row(key))?.address is some(given)
    and db.addresses.row(user.id) is some(own)
    and own.bytes == "{given.local_part}@{given.domain}".lower_ascii().bytes
}

// Whether `told` is what the saved plan gives for the very witness that `key` names.
pub spec fn is_notice_of(db: State, key: WitnessKey, told: Notice) -> Bool {
  (id, side_name, witness_id) = key
  rows.read_plan(db, private_rows.read_as(id)) returns saved
    and any position in 0..saved.hearing.witnesses.size {
      own = saved.hearing.witnesses[position]
      own.id == witness_id
        and own.side.name == side_name
        and told == Notice(saved, position, told.sender)
    }
}

// Whether that's the sign-in address of the account that shared a window, or none if it names none.
pub spec fn is_sent_by(db: State, key: WitnessKey, address: Text?) -> Bool {
  rows.inside(db.contacts.row(key)) is some(sharing)
    and if sharing.sender_id is some(sender) {
      address == db.addresses.row(sender)
    } else {
      address is none
    }
}

// A witness has no seat, so they never get a Viewer. This returns just what they may see.
pub fn notice_for(db: State, user: User, key: WitnessKey) -> Notice? {
  claim before rows.read_plan(_, used) {
    db.contacts.row(key) is some(stored)
      and stored.read(used) is some(shared)
      and db.addresses.row(user.id) == state.address_from("{shared.address}")
  }

  claim if succeeds and result is some(told) {
    is_shared_with(db, user, key)
      and is_notice_of(db, key, told)
      and is_sent_by(db, key, told.sender)
  }

  claim if is_shared_with(db, user, key) and db.lists_for_side(key) {
    succeeds and result is not none
  }

  reader = private_rows.read_as(key.0)
  Sharing { address, sender_id } = rows.open(reader, try db.contacts.get(key))
  if state.address_from("{address}") != address_of(db, user) { return none }

  whole = rows.read_plan(db, reader)
  position = try whole.hearing.witnesses.find_where(it => it.id == key.2 and it.side.name == key.1)
  Notice(whole, position, db.sign_in_address(sender_id))
}
