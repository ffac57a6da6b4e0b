// What a witness can rely on when they book a flight. Nothing calls these, and `stet prove` proves
// each for every plan. They start from how the hearing could really run: `taken` is how many
// minutes each witness turns out to take, and `elapsed` counts the minutes sat so far.
part of timetable

spec fn keeps_to_estimates(plan: Plan, taken: [Size]) -> Bool {
  taken.size <= plan.hearing.witnesses.size and every i in 0..taken.size {
    ours = given(plan.estimates.claimant, plan.hearing.witnesses[i])
    theirs = given(plan.estimates.respondent, plan.hearing.witnesses[i])
    ours.shortest + theirs.shortest <= taken[i] <= ours.longest + theirs.longest
  }
}

// The same, except that a side which has yet to enter an estimate could take any time at all.
spec fn could_happen(plan: Plan, taken: [Size]) -> Bool {
  taken.size <= plan.hearing.witnesses.size and every i in 0..taken.size {
    ours = plan.estimates.claimant.get(plan.hearing.witnesses[i].id)
    theirs = plan.estimates.respondent.get(plan.hearing.witnesses[i].id)
    taken[i] >= (ours?.shortest else 0) + (theirs?.shortest else 0)
      and if ours is some(one) and theirs is some(other) { taken[i] <= one.longest + other.longest }
  }
}

spec fn is_called(taken: [Size], position: Size, elapsed: Int) -> Bool {
  position < taken.size and elapsed == taken[..position].sum()
}

spec fn is_questioned(taken: [Size], position: Size, elapsed: Int) -> Bool {
  position < taken.size and 0 <= elapsed - taken[..position].sum() < taken[position]
}

// A witness is never needed before their earliest time, after their release, or on a day that isn't
// marked for them.
pub proof fn is_only_needed_when_told(plan: Plan, taken: [Size], position: Size, elapsed: Int) {
  require keeps_to_estimates(plan, taken)
  require is_called(taken, position, elapsed) or is_questioned(taken, position, elapsed)

  spec clock = Calendar(plan.hearing.days)
  spec told = appearance(plan, clock, position)
  claim if clock.time_after(elapsed) is some(at) {
    told.days_needed.has(at.date) and told.earliest is some(earliest) and not at.is_before(earliest)
  }

  claim if told.released_by is some(released) {
    clock.time_after(elapsed) is some(at)
      and (at.is_before(released) or (at == released and taken[position] == 0))
  }

  is_called_within_window(plan, taken[..position])
  runs_forward(clock, elapsed, told.span.earliest)
  runs_forward(clock, elapsed, told.span.last_minute())
}

// Nobody is shown as clear who could be needed when they aren't there, or after the last sitting.
pub proof fn is_there_if_clear(plan: Plan, taken: [Size], position: Size, elapsed: Int) {
  require could_happen(plan, taken)
  require is_called(taken, position, elapsed) or is_questioned(taken, position, elapsed)

  spec clock = Calendar(plan.hearing.days)
  claim if appearance(plan, clock, position).status() is :clear {
    clock.time_after(elapsed) is some(at)
      and plan.stays.get(plan.hearing.witnesses[position].id) is some(own)
      and own.is_there(at)
  }

  if not appearance(plan, clock, position).is_provisional {
    is_called_within_window(plan, taken[..position])
  }
}

// Anyone who might be called after flying home is shown as that.
pub proof fn is_flagged_if_called_after_leaving(
  plan: Plan,
  taken: [Size],
  position: Size,
  elapsed: Int,
) {
  require keeps_to_estimates(plan, taken) and is_called(taken, position, elapsed)

  spec clock = Calendar(plan.hearing.days)
  claim if clock.time_after(elapsed) is some(at)
      and plan.stays.get(plan.hearing.witnesses[position].id) is some(own)
      and own.has_left(at) {
    appearance(plan, clock, position).status() is :flagged(:called_after_leaving | :may_have_left)
  }

  is_called_within_window(plan, taken[..position])
}
