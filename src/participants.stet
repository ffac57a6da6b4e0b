// Who takes part in a hearing.
import calls { Seen }
import email { Email }
import server/backend { Tx, User }
import ../share/direction { isolated }
import ../share/hearing { Name }
import ../share/parties { Capacity }
import ./access
import ./record
import ./state { Seat, State }
import ./typed_text

pub data Participant { key address: Text, name: Text, capacity: Capacity }

fn Participant.new(address: Str, seat: Seat) -> Participant {
  Participant { address, name: seat.name, capacity: seat.capacity }
}

export query list(user: User, db: State, id: Text) -> List<Participant> {
  access.viewer(db, user, id).seats(db).map(((address, seat)) => Participant(address, seat))
}

export mutation add(
  user: User,
  edit db: State,
  edit tx: Tx,
  id: Text,
  name: Name,
  address: Email,
  capacity: Capacity,
) {
  secretary = access.secretary(db, user, id)
  typed_text.check("name", name)
  key = (copy id, state.address_from("{address}"))
  if db.seats.get(key) is some(taken) {
    fail calls.invalid(
      "{isolated(taken.name)} already has that address, and nobody can have two roles.",
      field: "address",
    )
  }

  db.seats.insert(key, Seat { name, capacity })
  record.add(edit db, tx, secretary, "Added {isolated(name)} ({key.1}): {capacity.label}.")
}

export mutation remove(user: User, edit db: State, edit tx: Tx, id: Text, seen: Seen<Participant>) {
  claim if succeeds and seen.value.capacity == :secretary { db.has_secretary(id) }

  address = seen.value.address
  seat = access.seat_to_remove(db, user, id, address)
  seen.check_unchanged(Participant(address, seat))
  description = "Removed {isolated(seat.name)} ({isolated(address)})."
  record.add(edit db, tx, access.viewer(db, user, id), description)
  db.seats.remove((id, address))

  // Only another secretary can remove one.
  prove if seat.capacity == :secretary {
    db.seat_of(user.id, id)?.capacity == :secretary and db.has_secretary(id)
  }
}
