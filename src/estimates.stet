// Each side's estimates, and the allowances that limit them.
import calls { Edit, Seen }
import server/backend { Tx, User }
import server/private_rows { Private }
import ../share/estimate { Answer, Estimate, Estimates, Minutes }
import ../share/hearing { Allowance, Hearing }
import ../share/parties { BySide, Side }
import ../share/timing { Timing }
import ../share/wording
import ./access { Viewer }
import ./allowance_limits
import ./hearing_changes
import ./record
import ./rows
import ./state { State }
import ./witnesses

// One row of a team's form. Both parts are blank until there's an estimate.
pub data SheetLine { key witness_id: Text, shortest: Minutes?, longest: Minutes? }

// Lines go by id, so that a change to the witness order doesn't disturb a team that's typing.
fn sheet_of(listed: Hearing, saved: Estimates) -> List<SheetLine> {
  listed.witnesses.map(witness => witness.id).sorted().map(witness_id => SheetLine {
    witness_id,
    shortest: saved.get(witness_id)?.shortest,
    longest: saved.get(witness_id)?.longest,
  })
}

// It's empty for someone who isn't on a team.
export query my_sheet(user: User, db: State, id: Text) -> List<SheetLine> {
  viewer = access.viewer(db, user, id)
  side = viewer.seat.capacity.side() else return []
  sheet_of(viewer.hearing(db), viewer.estimates(db, side))
}

// The whole sheet is saved at once, so that a team can move time from one witness to another.
export mutation save(
  user: User,
  edit db: State,
  edit tx: Tx,
  id: Text,
  side: Side,
  change: Edit<List<SheetLine>>,
) -> List<SheetLine> {
  claim if succeeds { db.over_by(id, side) <= (old db).over_by(id, side) }

  team = access.team(db, user, id, side)
  (listed, former) = (team.hearing(db), team.estimates(db, side))
  entered = read_sheet(listed, former, change.over(sheet_of(listed, former)))
  put(edit db, tx, team, side, entered)
  sheet_of(listed, entered)
}

// A team says how much longer it needs with the part-heard witness. `seen` is the recorded time
// that its form opened with, since the answer counts on from there.
export mutation answer(
  user: User,
  edit db: State,
  edit tx: Tx,
  id: Text,
  side: Side,
  witness_id: Text,
  seen: Seen<Timing?>,
  change: Edit<Answer?>,
) -> Answer? {
  // The witness is part-heard just as the form saw them, and what's still to come from the side is
  // just what its team entered.
  claim if succeeds {
    any heard in state.witnesses_in(db.hearings.row(id)) {
      heard.id == witness_id
        and heard.timing == seen.value
        and heard.timing?.outcome == :part_heard
        and change.over(
          heard.standing_answer(side, saved_estimate(old db, id, side, witness_id))
        ) returns some(typed)
        and saved_estimate(db, id, side, witness_id) is some(saved)
        and (saved.shortest, saved.longest)
          == (heard.used(side) + typed.fewest, heard.used(side) + typed.most)
        and heard.still_to_come(side, saved.shortest) == typed.fewest
        and heard.still_to_come(side, saved.longest) == typed.most
    }
  }

  // No recorded time changes, and no other estimate.
  claim identical(db.hearings, (old db).hearings)
  claim db.estimates.differs_only_at((old db).estimates, (id, side.name))
  claim if succeeds {
    every other: Text {
      other == witness_id
        or saved_estimate(db, id, side, other) == saved_estimate(old db, id, side, other)
    }
  }

  claim if succeeds { db.over_by(id, side) <= (old db).over_by(id, side) }

  team = access.team(db, user, id, side)
  listed = team.hearing(db)
  witness = witnesses.find(listed, witness_id)
  name = listed.name_of(witness)
  seen.check_unchanged(
    witness.timing,
    message: "{name}'s time has changed since you opened this form, so nothing was saved. Close it, and check the timetable before you answer again.",
  )
  if not witness.is_part_heard() { fail calls.invalid("{name} isn't part-heard.") }

  var entered = team.estimates(db, side)
  given = change.over(witness.standing_answer(side, entered.get(witness_id)))
    else fail calls.invalid("Give both the fewest and the most minutes.")
  used = witness.used(side)
  longest = Minutes.of(used + given.most)
    else fail calls.invalid("With the time already used, that's more than an estimate can be.")
  entered[witness_id] = Estimate { shortest: used + given.fewest, longest }
  put(edit db, tx, team, side, entered)
  given
}

spec fn saved_estimate(db: State, id: Str, side: Side, witness_id: Str) -> Estimate? {
  (try rows.inside(db.estimates.row((id, side.name)))).get(witness_id)
}

// Saves and records a side's estimates, if they fit its allowance and change anything.
fn put(edit db: State, tx: Tx, team: Viewer, side: Side, entered: Estimates) {
  (id, listed, former) = (team.hearing_id(), team.hearing(db), team.estimates(db, side))
  allowance_limits.check_estimates(listed, side, former, entered)

  changes = describe_changes(listed, former, entered)
  if not changes.is_empty() {
    db.estimates.put((id, side.name), Private(id, entered))
    prove db.is_within_allowance(id, side)  // for the store's rule on allowances
    record.add(edit db, tx, team, changes.join(" "))
  }
}

// This ignores the line of a witness who is off the list. A form can keep one, with no row to
// clear. It does the same for one who is released, whose estimate stays as it was.
fn read_sheet(listed: Hearing, former: Estimates, lines: [SheetLine]) -> Estimates {
  var entered = Estimates()
  for witness in listed.witnesses {
    if witness.is_released() {
      if former.get(witness.id) is some(kept) { entered[witness.id] = kept }
      continue
    }

    line = lines.last_where(it => it.witness_id == witness.id) else continue
    name = listed.name_of(witness)
    if line.shortest is none and line.longest is none { continue }
    (some(shortest), some(longest)) = (line.shortest, line.longest)
      else fail calls.invalid("Give both a shortest and a longest estimate for {name}.")
    if shortest > longest {
      fail calls.invalid("Your shortest estimate for {name} is more than your longest.")
    }

    entered[line.witness_id] = Estimate { shortest, longest }
  }

  entered
}

fn describe_changes(listed: Hearing, former: Estimates, entered: Estimates) -> List<Text> {
  claim result.is_empty() == listed.witnesses.all(it => former.get(it.id) == entered.get(it.id))

  listed.witnesses.filter_map(witness => {
    name = listed.name_of(witness)
    match (former.get(witness.id), entered.get(witness.id)) {
      (none, some(now)) => some("Estimated {wording.range(now)} for {name}.")
      (some(_), none) => some("Withdrew the estimate for {name}.")
      (some(was), some(now)) if was != now =>
        some("Changed {name} from {wording.range(was)} to {wording.range(now)}.")
      else => none
    }
  })
}

export mutation set_allowances(
  user: User,
  edit db: State,
  edit tx: Tx,
  id: Text,
  change: Edit<BySide<Allowance>>,
) -> BySide<Allowance> {
  claim if succeeds {
    every side: Side { db.over_by(id, side) <= (old db).over_by(id, side) }
  }

  secretary = access.secretary(db, user, id)
  saved = secretary.hearing(db)
  allowances = change.over(saved.allowances)
  changed = Hearing { ..saved, allowances }
  for side in Side.all {
    allowance_limits.check_allowance(saved, changed, side, secretary.estimates(db, side))
  }

  shares =
    Side.all.map(side => "the {side.name} {wording.duration(allowances.get(side).in_minutes())}")
  hearing_changes.save(edit db, tx, secretary, changed, "Allowed {shares.join(" and ")}.")
  allowances
}
