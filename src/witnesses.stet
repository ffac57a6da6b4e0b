// The secretary's list of witnesses, and the order in which they're called.
import calls { Edit, Seen }
import server/backend { Tx, User }
import ../share/hearing { Hearing, Profile, Witness, max_witnesses }
import ../share/parties { Side }
import ../share/suggestion { Suggestion }
import ./access { Viewer }
import ./hearing_changes
import ./state { State }
import ./typed_text
import ./witness_lists { loses_only, may_become }

export mutation add(
  user: User,
  edit db: State,
  edit tx: Tx,
  id: Text,
  profile: Profile,
  side: Side,
) {
  secretary = access.secretary(db, user, id)
  var changed = secretary.hearing(db)
  if changed.witnesses.size >= max_witnesses {
    fail calls.invalid("A hearing can have up to {max_witnesses} witnesses.")
  }

  check_profile(profile, none)
  added = Witness { id: new_id(edit tx, changed), side, profile }
  proof witness_lists.may_add(changed.witnesses, added)
  changed.witnesses.push(added)
  description =
    "Listed number {changed.witnesses.size}, “{profile.in_full()}”, for the {side.name}."
  hearing_changes.save(edit db, tx, secretary, changed, description)
}

fn new_id(edit tx: Tx, saved: Hearing) -> Text {
  id = tx.new_id()
  if saved.witnesses.any(it => it.id == id) { panic("a new id is never in use") }
  id
}

fn check_profile(profile: Profile, former: Profile?) {
  typed_text.check("name", profile.name, former: former?.name else "")
  typed_text.check("description", profile.description, former: former?.description else "")
}

// What the secretary says that a new name is.
pub type Renaming = same_person | substitute

// A witness's side can't be changed, since that would hand their travel plans to the other team.
export mutation set_profile(
  user: User,
  edit db: State,
  edit tx: Tx,
  id: Text,
  witness_id: Text,
  renaming: Renaming?,
  change: Edit<Profile>,
) -> Profile {
  // Estimates, days and addresses are saved under a witness's id. So an id only goes to another
  // name on the secretary's word that it's the same person.
  spec was_listed = (old db).witnesses_of(id)
  claim if succeeds and renaming != :same_person {
    every witness in db.witnesses_of(id) {
      was_listed.all(it => it.id != witness.id)
        or was_listed.any(it => it.id == witness.id and it.profile.name == witness.profile.name)
    }
  }

  // A substitute has the first witness's place and side, under an id that nobody on the list had.
  claim if succeeds and renaming == :substitute {
    is_listed = db.witnesses_of(id)
    is_listed.all(it => it.id != witness_id) and any place in 0..was_listed.size {
      was_listed[place].id == witness_id
        and is_listed.get(place) is some(second)
        and (second.side, second.profile) == (was_listed[place].side, result)
        and was_listed.all(it => it.id != second.id)
    }
  }

  secretary = access.secretary(db, user, id)
  former = find(secretary.hearing(db), witness_id).profile
  profile = change.over(former)
  check_profile(profile, former)
  if profile.name != former.name and renaming is none {
    fail calls.invalid("Say whether this is the same person or a substitute.", field: "renaming")
  }

  if renaming == :substitute {
    substitute(edit db, edit tx, secretary, witness_id, profile)
  } else {
    correct(edit db, tx, secretary, witness_id, profile)
  }

  profile
}

fn correct(edit db: State, tx: Tx, secretary: Viewer, witness_id: Str, profile: Profile) {
  var changed = secretary.hearing(db)
  at = position_of(changed, witness_id)
  (was, now) = (changed.witnesses[at].profile.in_full(), profile.in_full())
  spec was_listed = changed.witnesses
  changed.witnesses[at].profile = profile
  proof witness_lists.may_edit_in_place(was_listed, changed.witnesses)

  description = "Changed number {at + 1} from “{was}” to “{now}”."
  hearing_changes.save(edit db, tx, secretary, changed, description)
}

// With an id of their own, they get nothing that was entered for the first, even if it's late.
fn substitute(edit db: State, edit tx: Tx, secretary: Viewer, witness_id: Str, profile: Profile) {
  saved = secretary.hearing(db)
  at = position_of(saved, witness_id)
  first = saved.witnesses[at]
  second = Witness { id: new_id(edit tx, saved), side: first.side, profile, timing: none }
  var changed = without(saved, first)
  changed.witnesses.insert(at, second)
  proof witness_lists.may_replace(
    saved.witnesses,
    first.id,
    changed.witnesses[at],
    changed.witnesses,
  )

  (was, now) = (first.profile.in_full(), profile.in_full())
  description = "Replaced number {at + 1}, “{was}”, with a substitute, “{now}”."
  save_departure(edit db, tx, secretary, first, changed, description)
}

// Puts a witness just before another, or else last. Unlike a position, that still means the same
// if the list has changed since the secretary saw it.
export mutation move(
  user: User,
  edit db: State,
  edit tx: Tx,
  id: Text,
  witness_id: Text,
  before_id: Text?,
) {
  save_move(edit db, tx, access.secretary(db, user, id), witness_id, before_id)
}

fn save_move(edit db: State, tx: Tx, secretary: Viewer, witness_id: Str, before_id: Text?) {
  saved = secretary.hearing(db)
  from = position_of(saved, witness_id)
  if before_id is some(other) { _ = position_of(saved, other) }

  order = hearing.reordered(saved.witnesses, witness_id, before_id)
  proof witness_lists.may_reorder(saved.witnesses, order)
  changed = Hearing { ..saved, witnesses: order }

  to = position_of(changed, witness_id)
  description =
    "Moved {saved.witnesses[from].shown_name()} from number {from + 1} to number {to + 1}."
  hearing_changes.save(edit db, tx, secretary, changed, description)
}

// An estimate may have changed since the move was suggested, so that it would now do harm.
export mutation move_as_suggested(
  user: User,
  edit db: State,
  edit tx: Tx,
  id: Text,
  seen: Suggestion,
) {
  secretary = access.secretary(db, user, id)
  if suggestion.find(secretary.plan(db), seen.witness_id) != seen {
    fail calls.invalid(
      "The timetable has changed since that move was suggested, so nobody was moved."
    )
  }

  save_move(edit db, tx, secretary, seen.witness_id, seen.before_id)
}

export mutation remove(user: User, edit db: State, edit tx: Tx, id: Text, seen: Seen<Witness>) {
  secretary = access.secretary(db, user, id)
  saved = secretary.hearing(db)
  witness = find(saved, seen.value.id)
  seen.check_unchanged(witness)
  proof witness_lists.may_remove(saved.witnesses, witness.id)
  description = "Took {saved.name_of(witness)} off the list."
  save_departure(edit db, tx, secretary, witness, without(saved, witness), description)
}

fn without(saved: Hearing, witness: Witness) -> Hearing {
  Hearing { ..saved, witnesses: saved.witnesses.filter(it => it.id != witness.id) }
}

// Saves a list that a witness has left, and removes their days and address. Only a side may change
// its estimates, so those stay in its row, and no longer count.
fn save_departure(
  edit db: State,
  tx: Tx,
  secretary: Viewer,
  gone: Witness,
  changed: Hearing,
  description: Str,
) {
  spec was_listed = (old db).witnesses_of(secretary.hearing_id())
  proved require may_become(was_listed, changed.witnesses)
  proved require loses_only(was_listed, gone, changed.witnesses)

  id = secretary.hearing_id()
  db.stays.remove(state.witness_key(id, gone))
  db.contacts.remove(state.witness_key(id, gone))

  // The store's rule is that whoever leaves the list has no days or address left. The prover needs
  // that in two steps: first of the list that's about to be saved, and then of the saved row.
  prove db.has_cleared(id, was_listed, changed.witnesses)
  hearing_changes.save(edit db, tx, secretary, changed, description)
  prove db.has_cleared(id, was_listed, db.witnesses_of(id))
}

pub fn find(saved: Hearing, witness_id: Str) -> Witness {
  saved.witnesses[position_of(saved, witness_id)]
}

pub fn position_of(saved: Hearing, witness_id: Str) -> Int {
  saved.witnesses.find_where(witness => witness.id == witness_id)
    else fail calls.invalid("That witness has been taken off the list.")
}
