// The page draws a hearing's timetable from its plan, so that it can also preview a change.
import server/backend { User }
import ../share/plan { Plan }
import ./access
import ./rows
import ./state { State }

export query get(user: User, db: State, id: Text) -> Plan {
  claim succeeds == (db.seat_of(user.id, id) is not none and db.hearings.has(id))
  claim if succeeds { rows.is_saved_plan(db, id, result) }

  access.viewer(db, user, id).plan(db)
}
