// Every change that a secretary makes to a hearing's details, days, witnesses, times or allowances
// is saved here, once the whole hearing has been checked as it would then be.
import calls
import server/backend { Tx }
import server/private_rows { Private }
import ../share/hearing { Hearing }
import ../share/timekeeping
import ./access { Viewer }
import ./allowance_limits
import ./record
import ./rows
import ./state { State }
import ./witness_lists { may_become }

// Saves and records what a secretary has done, unless it changes nothing.
pub fn save(edit db: State, tx: Tx, secretary: Viewer, changed: Hearing, description: Str) {
  proved require may_become(db.witnesses_of(secretary.hearing_id()), changed.witnesses)
  claim if succeeds { record.adds_only_own(old db, db, tx, secretary) }

  saved = secretary.hearing(db)
  check_places(saved, changed)
  if changed != saved { put(edit db, tx, secretary, changed, description) }
}

fn check_places(saved: Hearing, changed: Hearing) {
  claim succeeds == timekeeping.keeps_places(saved.witnesses, changed.witnesses)

  heard = timekeeping.displaced(saved.witnesses, changed.witnesses) else return
  fail calls.invalid(
    "{saved.name_of(heard)} has recorded time, so can't be moved, removed or replaced, and nobody can be moved ahead of them."
  )
}

// Only a new hearing, which has nothing to be compared with, is put without going through `save`.
pub fn put(edit db: State, tx: Tx, secretary: Viewer, changed: Hearing, description: Str) {
  claim if succeeds { db.is_within_allowance(secretary.hearing_id(), :claimant) }
  claim if succeeds { db.is_within_allowance(secretary.hearing_id(), :respondent) }
  claim if succeeds { db.witnesses_of(secretary.hearing_id()) == changed.witnesses }
  claim if succeeds { db.has_sound_times(secretary.hearing_id()) }
  claim if succeeds {
    rows.inside(db.hearings.row(secretary.hearing_id())) is some(saved)
      and identical(saved, changed)
  }

  claim if succeeds { record.adds_only_own(old db, db, tx, secretary) }
  claim db.hearings.differs_only_at(old db.hearings, secretary.hearing_id())

  if timekeeping.objection(changed) is some(reason) { fail calls.invalid(reason) }
  allowance_limits.check_longest_fit(changed, :claimant, secretary.estimates(db, :claimant))
  allowance_limits.check_longest_fit(changed, :respondent, secretary.estimates(db, :respondent))
  id = secretary.hearing_id()
  db.hearings.put(id, Private(id, changed))
  record.add(edit db, tx, secretary, description)
}
