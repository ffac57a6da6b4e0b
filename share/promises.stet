// What a witness can rely on when they book a flight. Nothing calls these, and `stet prove` proves
// each for every plan. They start from how the hearing could really run: `taken` is how many
// minutes each witness turns out to take after the last recorded time, and `elapsed` counts the
// minutes sat so far.
part of timetable

spec fn keeps_to_estimates(plan: Plan, taken: [Size]) -> Bool {
  taken.size <= plan.hearing.witnesses.size and every i in 0..taken.size {
    witness = plan.hearing.witnesses[i]
    fewest_to_come(plan, witness) <= taken[i] <= most_to_come(plan, witness)
  }
}

// The same, except that a side which has yet to enter an estimate, or has already run past it,
// could take any time at all until that witness is released.
spec fn could_happen(plan: Plan, taken: [Size]) -> Bool {
  taken.size <= plan.hearing.witnesses.size and every i in 0..taken.size {
    witness = plan.hearing.witnesses[i]
    taken[i] >= fewest_to_come(plan, witness)
      and if estimates_hold(plan, witness) or witness.timing?.outcome == :released {
        taken[i] <= most_to_come(plan, witness)
      }
  }
}

spec fn turn_comes(plan: Plan, taken: [Size], position: Size) -> Int {
  timekeeping.elapsed(Calendar(plan.hearing.days), plan.hearing.witnesses) + taken[..position].sum()
}

// A part-heard witness is called again when they resume.
spec fn is_called(plan: Plan, taken: [Size], position: Size, elapsed: Int) -> Bool {
  position < taken.size
    and plan.hearing.witnesses[position].timing?.outcome != :released
    and elapsed == turn_comes(plan, taken, position)
}

spec fn is_questioned(plan: Plan, taken: [Size], position: Size, elapsed: Int) -> Bool {
  position < taken.size and 0 <= elapsed - turn_comes(plan, taken, position) < taken[position]
}

// A witness is never needed before their earliest time, after their release, or on a day that isn't
// marked for them.
pub proof fn is_only_needed_when_told(plan: Plan, taken: [Size], position: Size, elapsed: Int) {
  require keeps_to_estimates(plan, taken)
  require is_called(plan, taken, position, elapsed) or is_questioned(plan, taken, position, elapsed)

  spec clock = Calendar(plan.hearing.days)
  spec told = appearance(plan, clock, position)
  claim if clock.time_after(elapsed) is some(at) {
    told.days_needed.has(at.date) and told.earliest is some(earliest) and not at.is_before(earliest)
  }

  claim if told.released_by is some(released) {
    clock.time_after(elapsed) is some(at)
      and (at.is_before(released) or (at == released and taken[position] == 0))
  }

  is_called_within_window(plan, clock, taken[..position])
  if told.span is some(span) {
    runs_forward(clock, elapsed, span.earliest)
    runs_forward(clock, elapsed, span.last_minute())
  }
}

// Nobody is shown as clear, or as just part-heard, who could still be needed when they aren't
// there, or after the last sitting.
pub proof fn is_there_if_clear(plan: Plan, taken: [Size], position: Size, elapsed: Int) {
  require could_happen(plan, taken)
  require is_called(plan, taken, position, elapsed) or is_questioned(plan, taken, position, elapsed)

  spec clock = Calendar(plan.hearing.days)
  claim if appearance(plan, clock, position).status() is :clear | :part_heard {
    clock.time_after(elapsed) is some(at)
      and plan.stays.get(plan.hearing.witnesses[position].id) is some(own)
      and own.is_there(at)
  }

  if not appearance(plan, clock, position).is_provisional {
    is_called_within_window(plan, clock, taken[..position])
  }
}

// Nobody at all is shown as clear, or as just part-heard, while a side has used more than its
// longest estimate on the part-heard witness. Everyone who isn't released is provisional.
pub proof fn nobody_is_clear_during_overrun(plan: Plan, position: Size, heard: Size, side: Side) {
  require position < plan.hearing.witnesses.size and heard < plan.hearing.witnesses.size
  require timekeeping.all_stand(Calendar(plan.hearing.days), plan.hearing.witnesses)

  spec told = appearance(plan, Calendar(plan.hearing.days), position)
  claim if plan.hearing.witnesses[heard].timing is some(recorded)
      and recorded.outcome is :part_heard
      and plan.estimates.get(side).get(plan.hearing.witnesses[heard].id) is some(estimated)
      and recorded.used.get(side) > estimated.longest {
    told.status() is not :clear | :part_heard
      and (told.is_provisional or told.status() is :released)
  }

  if position < heard and plan.hearing.witnesses[position + 1].timing is none {
    timekeeping.none_follows(Calendar(plan.hearing.days), plan.hearing.witnesses, position + 1)
  }
}

// Anyone who might be called after flying home is shown as that.
pub proof fn is_flagged_if_called_after_leaving(
  plan: Plan,
  taken: [Size],
  position: Size,
  elapsed: Int,
) {
  require keeps_to_estimates(plan, taken) and is_called(plan, taken, position, elapsed)

  spec clock = Calendar(plan.hearing.days)
  claim if clock.time_after(elapsed) is some(at)
      and plan.stays.get(plan.hearing.witnesses[position].id) is some(own)
      and own.has_left(at) {
    appearance(plan, clock, position).status() is :flagged(:called_after_leaving | :may_have_left)
  }

  is_called_within_window(plan, clock, taken[..position])
}

// Nobody is called, or resumes, before any time that has been recorded.
pub proof fn is_never_called_in_the_past(plan: Plan, position: Size, heard: Size) {
  require position < plan.hearing.witnesses.size and heard < plan.hearing.witnesses.size
  require timekeeping.all_stand(Calendar(plan.hearing.days), plan.hearing.witnesses)

  spec clock = Calendar(plan.hearing.days)
  spec told = appearance(plan, clock, position)
  claim if plan.hearing.witnesses[heard].timing is some(recorded) {
    (if told.earliest is some(at) { not at.is_before(recorded.at()) })
      and (if told.latest is some(at) { not at.is_before(recorded.at()) })
  }

  if told.span is some(span) {
    timekeeping.is_after_recorded(clock, plan.hearing.witnesses, heard, span.earliest)
    timekeeping.is_after_recorded(clock, plan.hearing.witnesses, heard, span.latest)
  }
}
