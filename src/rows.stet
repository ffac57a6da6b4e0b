// Reads one hearing's private rows. Only access.stet can get the Reader that this takes.
import calls
import server/private_rows { Private, Reader }
import ../share/estimate { Estimates }
import ../share/hearing { Hearing, Witness }
import ../share/parties { BySide, Side }
import ../share/plan { Plan }
import ../share/stay { Stay }
import ./state { State }
import ./witness_lists { ids_differ }

// A stranger gets the same answer whether or not the hearing exists.
pub fn no_such_hearing() -> calls.CallError {
  calls.not_found("There's no such hearing, or you aren't taking part in it.")
}

pub fn open<T: Copy + Owned>(reader: Reader, stored: Private<T>) -> T {
  stored.read(reader) else panic("that row belongs to another hearing")
}

pub fn read_hearing(db: State, reader: Reader) -> Hearing {
  open(reader, db.hearings.get(reader.owner) else fail no_such_hearing())
}

pub fn read_estimates(db: State, reader: Reader, side: Side) -> Estimates {
  open(reader, db.estimates.get((reader.owner, side.name)) else return Estimates())
}

pub fn read_stay(db: State, reader: Reader, witness: Witness) -> Stay {
  open(reader, db.stays.get(state.witness_key(reader.owner, witness)) else return Stay {})
}

pub spec fn inside<T: Copy + Owned>(row: Private<T>?) -> T? {
  stored = try row
  stored.read(private_rows.read_as(stored.owner))
}

// Whether a plan has this hearing's row, each side's own estimates, and each witness's own days. It
// spells out the keys, so that it shares no slip with the code. The store's rules keep ids apart.
pub spec fn is_saved_plan(db: State, id: Str, plan: Plan) -> Bool {
  inside(db.hearings.row(id)) == plan.hearing
    and are_saved(db.estimates.row((id, "claimant")), plan.estimates.claimant)
    and are_saved(db.estimates.row((id, "respondent")), plan.estimates.respondent)
    and if ids_differ(plan.hearing.witnesses) {
      every it in plan.hearing.witnesses {
        plan.stays.get(it.id) == (inside(db.stays.row((id, it.side.name, it.id))) else Stay {})
      }
    }
}

spec fn are_saved(row: Private<Estimates>?, estimates: Estimates) -> Bool {
  if row is none { estimates.size == 0 } else { inside(row) == estimates }
}

pub fn read_plan(db: State, reader: Reader) -> Plan {
  claim succeeds == db.hearings.has(reader.owner)
  claim if succeeds { is_saved_plan(db, reader.owner, result) }

  listed = read_hearing(db, reader)

  // No witness's days are overwritten by another's, since no two have the same id.
  proof witness_lists.id_finds_one(listed.witnesses)
  Plan {
    stays: Map.of(listed.witnesses, witness => (witness.id, read_stay(db, reader, witness))),
    hearing: listed,
    estimates: BySide {
      claimant: read_estimates(db, reader, :claimant),
      respondent: read_estimates(db, reader, :respondent),
    },
  }
}
