// A team's answer to "How much longer?", which is saved as its estimate for the part-heard witness.
part of estimates

// `seen` is the recorded time that the form opened with, since the answer counts on from there.
export mutation answer(
  user: User,
  edit db: State,
  edit tx: Tx,
  id: Text,
  side: Side,
  witness_id: Text,
  seen: Seen<Timing?>,
  change: Edit<Answer?>,
) -> Answer? {
  // The witness is part-heard just as the form saw them, and what's still to come from the side is
  // just what its team entered.
  claim if succeeds {
    any heard in db.witnesses_of(id) {
      heard.id == witness_id
        and heard.timing == seen.value
        and heard.timing?.outcome == :part_heard
        and change.over(
          heard.standing_answer(side, saved_estimate(old db, id, side, witness_id))
        ) returns some(typed)
        and saved_estimate(db, id, side, witness_id) is some(saved)
        and (saved.shortest, saved.longest)
          == (heard.used(side) + typed.fewest, heard.used(side) + typed.most)
        and heard.still_to_come(side, saved.shortest) == typed.fewest
        and heard.still_to_come(side, saved.longest) == typed.most
    }
  }

  // No recorded time changes, and no other estimate.
  claim identical(db.hearings, (old db).hearings)
  claim db.estimates.differs_only_at((old db).estimates, (id, side.name))
  claim if succeeds {
    every other: Text {
      other == witness_id
        or saved_estimate(db, id, side, other) == saved_estimate(old db, id, side, other)
    }
  }

  claim if succeeds { db.over_by(id, side) <= (old db).over_by(id, side) }

  team = access.team(db, user, id, side)
  listed = team.hearing(db)
  witness = witnesses.find(listed, witness_id)
  name = listed.name_of(witness)
  seen.check_unchanged(
    witness.timing,
    message: "{name}'s time has changed since you opened this form, so nothing was saved. Close it, and check the timetable before you answer again.",
  )
  if not witness.is_part_heard() { fail calls.invalid("{name} isn't part-heard.") }

  var entered = team.estimates(db, side)
  given = change.over(witness.standing_answer(side, entered.get(witness_id)))
    else fail calls.invalid("Give both the fewest and the most minutes.")
  used = witness.used(side)
  longest = Minutes.of(used + given.most)
    else fail calls.invalid("With the time already used, that's more than an estimate can be.")
  entered[witness_id] = Estimate { shortest: used + given.fewest, longest }
  put(edit db, tx, team, side, entered)
  given
}
