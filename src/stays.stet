// A team's word on when its own witnesses are available.
import calls { Edit }
import server/backend { Tx, User }
import server/private_rows { Private }
import ../share/stay { Stay }
import ../share/wording
import ./access
import ./record
import ./state { State }
import ./typed_text

// allow(mass-assignment): Every part of a Stay is the team's to set.
export mutation save(
  user: User,
  edit db: State,
  edit tx: Tx,
  id: Text,
  witness_id: Text,
  change: Edit<Stay>,
) -> Stay {
  (team, witness) = access.own_witness(db, user, id, witness_id)
  former = team.stay(db, witness)
  entered = change.over(former)
  typed_text.check("note", entered.note, former: former.note)
  if entered.leaves_at is not none and not entered.is_given() {
    fail calls.invalid("Tick the day on which they leave, or clear the time.")
  }

  description = describe_changes(team.hearing(db).name_of(witness), former, entered)
  if description.is_empty() { return former }

  db.stays.put(state.witness_key(id, witness), Private(id, entered))
  record.add(edit db, tx, team, description)
  entered
}

// The order in which days were ticked makes no difference.
fn describe_changes(name: Str, former: Stay, entered: Stay) -> Text {
  // A new field won't compile until it's listed here.
  Stay { days, leaves_at, note } = entered
  are_days_changed = days.sorted() != former.days.sorted() or leaves_at != former.leaves_at
  record.sentences([
    if are_days_changed { "Set {name}'s days: {wording.availability(entered)}." } else { none },
    record.describe_text("the note for {name}", former.note, note),
  ])
}
