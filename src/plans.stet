// The page draws a hearing's timetable from its plan, so that it can also preview a change.
import server/backend { User }
import ../share/plan { Plan }
import ./access
import ./state { State }

export query get(user: User, db: State, id: Text) -> Plan { access.viewer(db, user, id).plan(db) }
