// Each witness's window. The page and the server both work it out with this code.
part promises

import time
import ./calendar { Calendar, LocalTime, runs_forward }
import ./estimate { Estimate, Estimates }
import ./flags { Flag }
import ./hearing { Witness }
import ./plan { Plan, Span, is_called_within_window }
import ./stay { Stay }

// A time is none if it would fall after the last sitting.
pub data Appearance {
  key number: Int,
  witness: Witness,
  span: Span,
  earliest: LocalTime?,
  latest: LocalTime?,
  released_by: LocalTime?,
  is_provisional: Bool,  // An estimate is missing, for this witness or an earlier one.
  days_needed: List<time.Date>,
  days_missed: List<time.Date>,
  stay: Stay,
  flags: List<Flag>,
}

pub type Status = flagged(Flag) | no_sitting_days | no_available_days | provisional | clear

pub fn Status.label(self) -> Str {
  match self {
    :flagged(flag) => flag.label
    :no_sitting_days => "Awaiting sitting days"
    :no_available_days => "Awaiting available days"
    :provisional => "Provisional"
    :clear => "Clear"
  }
}

// A witness is only clear once there's nothing left to be entered that could flag them.
pub fn Appearance.status(self) -> Status {
  claim (result is :clear)
    == (@flags.is_empty() and @stay.is_given() and not @is_provisional and @earliest is not none)
  claim (result is :flagged(_)) == (@flags.size > 0)
  claim if result is :flagged(shown) { shown == @flags[0] }

  if @flags.first() is some(worst) { return :flagged(worst) }
  if @earliest is none { return :no_sitting_days }
  if not @stay.is_given() { return :no_available_days }
  if @is_provisional { :provisional } else { :clear }
}

pub fn appearances(plan: Plan) -> List<Appearance> {
  claim result.size == plan.hearing.witnesses.size
  claim every i in 0..result.size {
    result[i] == appearance(plan, Calendar(plan.hearing.days), i)
  }

  calendar = Calendar(plan.hearing.days)
  List.filled_by(plan.hearing.witnesses.size, position => appearance(plan, calendar, position))
}

pub fn appearance(plan: Plan, calendar: Calendar, position: Size) -> Appearance {
  require position < plan.hearing.witnesses.size

  spec earlier = plan.hearing.witnesses[..position]
  claim result.span.earliest == earlier.sum(it => {
    given(plan.estimates.claimant, it).shortest + given(plan.estimates.respondent, it).shortest
  })

  claim result.span.latest == earlier.sum(it => {
    given(plan.estimates.claimant, it).longest + given(plan.estimates.respondent, it).longest
  })

  claim result.earliest == calendar.time_after(result.span.earliest)
  claim result.latest == calendar.time_after(result.span.latest)
  claim result.released_by == released_by(calendar, result.span)
  claim result.witness == plan.hearing.witnesses[position]
  claim result.span.longest
    == given(plan.estimates.claimant, result.witness).longest
      + given(plan.estimates.respondent, result.witness).longest
  claim result.stay == (plan.stays.get(result.witness.id) else Stay {})
  claim result.is_provisional == any it in plan.hearing.witnesses[..position + 1] {
    plan.estimates.claimant.get(it.id) is none or plan.estimates.respondent.get(it.id) is none
  }

  claim result.flags == flags.raised(calendar, result.span, plan.stay(result.witness))
  claim result.days_needed == flags.days_needed(calendar, result.span)
  claim result.days_missed == flags.days_missed(calendar, result.span, result.stay)

  (witness, span) = (plan.hearing.witnesses[position], plan.span(position))
  stay = plan.stay(witness)
  so_far = plan.hearing.witnesses[..position + 1]
  Appearance {
    number: position + 1,
    witness,
    span,
    earliest: calendar.time_after(span.earliest),
    latest: calendar.time_after(span.latest),
    released_by: released_by(calendar, span),
    is_provisional: not so_far.all(it => plan.has_both_estimates(it)),
    days_needed: flags.days_needed(calendar, span),
    days_missed: flags.days_missed(calendar, span, stay),
    stay,
    flags: flags.raised(calendar, span, stay),
  }
}

spec fn given(estimates: Estimates, witness: Witness) -> Estimate {
  estimates.get(witness.id) else Estimate { shortest: 0, longest: 0 }
}

// Someone who finishes just as the tribunal rises is released then, and not at its next sitting.
fn released_by(calendar: Calendar, span: Span) -> LocalTime? {
  proved require span.latest >= 0 and span.longest >= 0

  // There's a time unless the sittings could run out first.
  claim (result is not none) == (span.latest + max(span.longest, 1) <= calendar.minutes)

  // It's the end of the last minute of questioning, if everyone takes their longest.
  claim if span.longest == 0 {
    result == calendar.time_after(span.latest)
  } else if calendar.time_after(span.latest + span.longest - 1) is some(last) {
    result?.date == last.date and result?.minute == last.minute + 1
  }

  last = try calendar.time_after(span.last_minute())
  if span.longest == 0 { last } else { LocalTime { ..last, minute: last.minute + 1 } }
}
