// A team's sheet of estimates, and the one function that saves a side's estimates.
//
// An export's address comes from its module. So these two are parts, and not modules of their own,
// which would change the addresses that an open page calls.
part allowances, answers

import calls { Edit, Seen }
import server/backend { Tx, User }
import server/private_rows { Private }
import ../share/estimate { Answer, Estimate, Estimates, Minutes }
import ../share/hearing { Allowance, Hearing }
import ../share/parties { BySide, Side }
import ../share/timing { Timing }
import ../share/wording
import ./access { Viewer }
import ./allowance_limits
import ./hearing_changes
import ./record
import ./rows
import ./state { State }
import ./witnesses

// One row of a team's form. Both parts are blank until there's an estimate.
pub data SheetLine { key witness_id: Text, shortest: Minutes?, longest: Minutes? }

// Lines go by id, so that a change to the witness order doesn't disturb a team that's typing.
fn sheet_of(listed: Hearing, saved: Estimates) -> List<SheetLine> {
  listed.witnesses.map(witness => witness.id).sorted().map(witness_id => SheetLine {
    witness_id,
    shortest: saved.get(witness_id)?.shortest,
    longest: saved.get(witness_id)?.longest,
  })
}

// It's empty for someone who isn't on a team.
export query my_sheet(user: User, db: State, id: Text) -> List<SheetLine> {
  viewer = access.viewer(db, user, id)
  side = viewer.seat.capacity.side() else return []
  sheet_of(viewer.hearing(db), viewer.estimates(db, side))
}

// The whole sheet is saved at once, so that a team can move time from one witness to another.
export mutation save(
  user: User,
  edit db: State,
  edit tx: Tx,
  id: Text,
  side: Side,
  change: Edit<List<SheetLine>>,
) -> List<SheetLine> {
  claim if succeeds { db.over_by(id, side) <= (old db).over_by(id, side) }

  team = access.team(db, user, id, side)
  (listed, former) = (team.hearing(db), team.estimates(db, side))
  entered = read_sheet(listed, former, change.over(sheet_of(listed, former)))
  put(edit db, tx, team, side, entered)
  sheet_of(listed, entered)
}

spec fn saved_estimate(db: State, id: Str, side: Side, witness_id: Str) -> Estimate? {
  (try rows.inside(db.estimates.row((id, side.name)))).get(witness_id)
}

// Saves and records a side's estimates, if they fit its allowance and change anything.
fn put(edit db: State, tx: Tx, team: Viewer, side: Side, entered: Estimates) {
  spec hearing_id = team.hearing_id()
  claim if succeeds { record.adds_only_own(old db, db, tx, team) }
  claim if succeeds {
    db.over_by(hearing_id, side) <= (old db).over_by(hearing_id, side)
  }

  claim if succeeds {
    every it in db.witnesses_of(hearing_id) {
      saved_estimate(db, hearing_id, side, it.id) == entered.get(it.id)
    }
  }

  (id, listed, former) = (team.hearing_id(), team.hearing(db), team.estimates(db, side))
  allowance_limits.check_estimates(listed, side, former, entered)

  changes = describe_changes(listed, former, entered)
  if not changes.is_empty() {
    db.estimates.put((id, side.name), Private(id, entered))
    prove db.is_within_allowance(id, side)  // for the store's rule on allowances
    record.add(edit db, tx, team, changes.join(" "))
  }
}

// This ignores the line of a witness who is off the list. A form can keep one, with no row to
// clear. It does the same for one who is released, whose estimate stays as it was.
fn read_sheet(listed: Hearing, former: Estimates, lines: [SheetLine]) -> Estimates {
  var entered = Estimates()
  for witness in listed.witnesses {
    if witness.is_released() {
      if former.get(witness.id) is some(kept) { entered[witness.id] = kept }
      continue
    }

    line = lines.last_where(it => it.witness_id == witness.id) else continue
    name = listed.name_of(witness)
    if line.shortest is none and line.longest is none { continue }
    (some(shortest), some(longest)) = (line.shortest, line.longest)
      else fail calls.invalid("Give both a shortest and a longest estimate for {name}.")
    if shortest > longest {
      fail calls.invalid("Your shortest estimate for {name} is more than your longest.")
    }

    entered[line.witness_id] = Estimate { shortest, longest }
  }

  entered
}

fn describe_changes(listed: Hearing, former: Estimates, entered: Estimates) -> List<Text> {
  claim result.is_empty() == listed.witnesses.all(it => former.get(it.id) == entered.get(it.id))

  listed.witnesses.filter_map(witness => {
    name = listed.name_of(witness)
    match (former.get(witness.id), entered.get(witness.id)) {
      (none, some(now)) => some("Estimated {wording.range(now)} for {name}.")
      (some(_), none) => some("Withdrew the estimate for {name}.")
      (some(was), some(now)) if was != now =>
        some("Changed {name} from {wording.range(was)} to {wording.range(now)}.")
      else => none
    }
  })
}
