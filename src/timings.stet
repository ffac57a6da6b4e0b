// The secretary's record of when each witness was heard, and whose time that took.
import calls { Edit, Seen }
import server/backend { Tx, User }
import ../share/hearing { Witness }
import ../share/timing { Timing }
import ../share/wording
import ./access { Viewer }
import ./hearing_changes
import ./rows
import ./state { State }
import ./witness_lists
import ./witnesses

// Records a witness's time, or corrects it. The edit starts from none if they had none.
export mutation save(
  user: User,
  edit db: State,
  edit tx: Tx,
  id: Text,
  witness_id: Text,
  change: Edit<Timing?>,
) -> Timing? {
  claim if succeeds { keeps_estimates_and_allowances(old db, db, id) }

  secretary = access.secretary(db, user, id)
  entered = change.over(witnesses.find(secretary.hearing(db), witness_id).timing)
  if entered is none { fail calls.invalid("Enter a time, and each side's minutes.") }
  set(edit db, tx, secretary, witness_id, entered)
  entered
}

export mutation take_back(user: User, edit db: State, edit tx: Tx, id: Text, seen: Seen<Witness>) {
  claim if succeeds { keeps_estimates_and_allowances(old db, db, id) }

  secretary = access.secretary(db, user, id)
  seen.check_unchanged(witnesses.find(secretary.hearing(db), seen.value.id))
  set(edit db, tx, secretary, seen.value.id, none)
}

spec fn keeps_estimates_and_allowances(before: State, after: State, id: Str) -> Bool {
  identical(after.estimates, before.estimates)
    and rows.inside(after.hearings.row(id))?.allowances
      == rows.inside(before.hearings.row(id))?.allowances
}

// `hearing_changes.save` refuses whatever would leave anyone's figures unable to stand.
fn set(edit db: State, tx: Tx, secretary: Viewer, witness_id: Str, entered: Timing?) {
  saved = secretary.hearing(db)
  at = witnesses.position_of(saved, witness_id)
  var changed = copy saved
  changed.witnesses[at].timing = entered
  proof witness_lists.may_edit_in_place(saved.witnesses, changed.witnesses)

  description = describe(saved.name_of(saved.witnesses[at]), saved.witnesses[at].timing, entered)
  hearing_changes.save(edit db, tx, secretary, changed, description)
}

fn describe(name: Str, former: Timing?, entered: Timing?) -> Text {
  match (former, entered) {
    (none, none) => ""
    (some(was), none) => "Took back that {name} was {in_words(was)}."
    (some(was), some(now)) if was.outcome is :released or now.at() <= was.at() =>
      "Corrected {name} to {in_words(now)}."
    (_, some(now)) => "Recorded {name} as {in_words(now)}."
  }
}

fn in_words(given: Timing) -> Text {
  "{given.outcome.label.lower_ascii()} at {wording.day_and_time(given.at())}, with {given.used.claimant} min for the claimant and {given.used.respondent} min for the respondent"
}
