// Each witness's window. The page and the server both work it out with this code.
part promises

import time
import ./calendar { Calendar, LocalTime, runs_forward }
import ./estimate { Estimate, Estimates }
import ./flags { Flag }
import ./hearing { Witness }
import ./parties { Side }
import ./plan { Plan, Span, is_called_within_window }
import ./stay { Stay }
import ./timekeeping
import ./timing { Outcome }

// A time is none if it would fall after the last sitting. A part-heard witness is "called" when
// they resume. A released one has the defaults, and `released_by` is when that was.
pub data Appearance {
  key number: Int,
  witness: Witness,
  span: Span? = none,
  earliest: LocalTime? = none,
  latest: LocalTime? = none,
  released_by: LocalTime?,
  is_provisional: Bool = false,  // An estimate is missing or overrun, for them or someone earlier.
  days_needed: List<time.Date> = [],
  days_missed: List<time.Date> = [],
  stay: Stay,
  flags: List<Flag> = [],
}

pub type Status =
  | released
  | flagged(Flag)
  | no_sitting_days
  | no_available_days
  | provisional
  | part_heard
  | clear

pub fn Status.label(self) -> Str {
  match self {
    :released => Outcome.released.label
    :flagged(flag) => flag.label
    :no_sitting_days => "Awaiting sitting days"
    :no_available_days => "Awaiting available days"
    :provisional => "Provisional"
    :part_heard => Outcome.part_heard.label
    :clear => "Clear"
  }
}

// A witness is only clear once there's nothing left to be entered that could flag them. One who
// is part-heard isn't called clear, since their estimates may already be used up.
pub fn Appearance.status(self) -> Status {
  spec is_settled =
    @flags.is_empty() and @stay.is_given() and not @is_provisional and @earliest is not none
  claim (result is :clear) == (is_settled and @witness.timing is none)
  claim (result is :part_heard) == (is_settled and @witness.timing?.outcome == :part_heard)
  claim (result is :released) == (@flags.is_empty() and @witness.timing?.outcome == :released)
  claim (result is :flagged(_)) == (@flags.size > 0)
  claim if result is :flagged(shown) { shown == @flags[0] }

  if @flags.first() is some(worst) { return :flagged(worst) }
  if @witness.is_released() { return :released }
  if @earliest is none { return :no_sitting_days }
  if not @stay.is_given() { return :no_available_days }
  if @is_provisional { return :provisional }
  if @witness.timing is none { :clear } else { :part_heard }
}

pub fn appearances(plan: Plan) -> List<Appearance> {
  claim result.size == plan.hearing.witnesses.size
  claim every i in 0..result.size {
    result[i] == appearance(plan, Calendar(plan.hearing.days), i)
  }

  calendar = Calendar(plan.hearing.days)
  List.filled_by(plan.hearing.witnesses.size, position => appearance(plan, calendar, position))
}

pub fn appearance(plan: Plan, calendar: Calendar, position: Size) -> Appearance {
  require position < plan.hearing.witnesses.size

  claim result.witness == plan.hearing.witnesses[position]
  claim result.stay == (plan.stays.get(result.witness.id) else Stay {})
  claim (result.span is none) == (result.witness.timing?.outcome == :released)
  claim if result.span is some(span) {
    earlier = plan.hearing.witnesses[..position]
    start = timekeeping.elapsed(calendar, plan.hearing.witnesses)
    span.earliest == start + earlier.sum(it => fewest_to_come(plan, it))
      and span.latest == start + earlier.sum(it => most_to_come(plan, it))
      and span.longest == most_to_come(plan, result.witness)
  }

  claim if result.span is some(span) {
    result.earliest == calendar.time_after(span.earliest)
      and result.latest == calendar.time_after(span.latest)
      and result.released_by == released_by(calendar, span)
      and result.flags == flags.raised(calendar, span, result.stay)
      and result.days_needed == flags.days_needed(calendar, span)
      and result.days_missed == flags.days_missed(calendar, span, result.stay)
  } else {
    result.earliest is none
      and result.latest is none
      and result.released_by == result.witness.timing?.at()
      and result.flags.is_empty()
      and result.days_needed.is_empty()
      and result.days_missed.is_empty()
  }

  claim result.is_provisional
    == (result.span is not none and any it in plan.hearing.witnesses[..position + 1] {
      it.timing?.outcome != :released and not estimates_hold(plan, it)
    })

  witness = plan.hearing.witnesses[position]
  (number, stay) = (position + 1, plan.stay(witness))
  if witness.is_released() {
    return Appearance { number, witness, stay, released_by: witness.timing?.at() }
  }

  span = plan.span(calendar, position)
  so_far = plan.hearing.witnesses[..position + 1]
  Appearance {
    number,
    witness,
    span,
    earliest: calendar.time_after(span.earliest),
    latest: calendar.time_after(span.latest),
    released_by: released_by(calendar, span),
    is_provisional: so_far.any(
      it => plan.is_open_ended(:claimant, it) or plan.is_open_ended(:respondent, it)
    ),
    days_needed: flags.days_needed(calendar, span),
    days_missed: flags.days_missed(calendar, span, stay),
    stay,
    flags: flags.raised(calendar, span, stay),
  }
}

// What the claims mean by "still to come". These share nothing with the code that they check.
spec fn fewest_to_come(plan: Plan, witness: Witness) -> Int {
  (ours, theirs) =
    (given(plan.estimates.claimant, witness), given(plan.estimates.respondent, witness))
  less_used(witness, ours.shortest, theirs.shortest)
}

spec fn most_to_come(plan: Plan, witness: Witness) -> Int {
  (ours, theirs) =
    (given(plan.estimates.claimant, witness), given(plan.estimates.respondent, witness))
  less_used(witness, ours.longest, theirs.longest)
}

spec fn less_used(witness: Witness, claimant: Int, respondent: Int) -> Int {
  match witness.timing {
    none => claimant + respondent
    some(heard) if heard.outcome is :released => 0
    some(heard) =>
      max(claimant - heard.used.claimant, 0) + max(respondent - heard.used.respondent, 0)
  }
}

spec fn given(estimates: Estimates, witness: Witness) -> Estimate {
  estimates.get(witness.id) else Estimate { shortest: 0, longest: 0 }
}

// Each side has estimated the witness, and has used no more than its longest on them.
spec fn estimates_hold(plan: Plan, witness: Witness) -> Bool {
  plan.estimates.claimant.get(witness.id) is some(ours)
    and plan.estimates.respondent.get(witness.id) is some(theirs)
    and if witness.timing is some(heard) {
      heard.used.claimant <= ours.longest and heard.used.respondent <= theirs.longest
    }
}

// Someone who finishes just as the tribunal rises is released then, and not at its next sitting.
fn released_by(calendar: Calendar, span: Span) -> LocalTime? {
  proved require span.latest >= 0 and span.longest >= 0

  // There's a time unless the sittings could run out first.
  claim (result is not none) == (span.latest + max(span.longest, 1) <= calendar.minutes)

  // It's the end of the last minute of questioning, if everyone takes their longest.
  claim if span.longest == 0 {
    result == calendar.time_after(span.latest)
  } else if calendar.time_after(span.latest + span.longest - 1) is some(last) {
    result?.date == last.date and result?.minute == last.minute + 1
  }

  last = try calendar.time_after(span.last_minute())
  if span.longest == 0 { last } else { LocalTime { ..last, minute: last.minute + 1 } }
}
