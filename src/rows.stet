// Reads one hearing's private rows. Only access.stet can get the Reader that this takes.
import calls
import server/private_rows { Private, Reader }
import ../share/estimate { Estimates }
import ../share/hearing { Hearing, Witness }
import ../share/parties { BySide, Side }
import ../share/plan { Plan }
import ../share/stay { Stay }
import ./state { State }

// A stranger gets the same answer whether or not the hearing exists.
pub fn no_such_hearing() -> calls.CallError {
  calls.not_found("There's no such hearing, or you aren't taking part in it.")
}

pub fn open<T: Copy + Owned>(reader: Reader, stored: Private<T>) -> T {
  stored.read(reader) else panic("that row belongs to another hearing")
}

pub fn read_hearing(db: State, reader: Reader) -> Hearing {
  open(reader, db.hearings.get(reader.owner) else fail no_such_hearing())
}

pub fn read_estimates(db: State, reader: Reader, side: Side) -> Estimates {
  open(reader, db.estimates.get((reader.owner, side.name)) else return Estimates())
}

pub fn read_stay(db: State, reader: Reader, witness: Witness) -> Stay {
  open(reader, db.stays.get(state.witness_key(reader.owner, witness)) else return Stay {})
}

pub fn read_plan(db: State, reader: Reader) -> Plan {
  listed = read_hearing(db, reader)
  Plan {
    stays: Map.of(listed.witnesses, witness => (witness.id, read_stay(db, reader, witness))),
    hearing: listed,
    estimates: BySide {
      claimant: read_estimates(db, reader, :claimant),
      respondent: read_estimates(db, reader, :respondent),
    },
  }
}
