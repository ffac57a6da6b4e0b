// All that a timetable is made from, and where that puts each witness on the hearing's own clock.
import ./calendar { Calendar }
import ./estimate { Estimate, Estimates }
import ./hearing { Budget, Hearing, Witness }
import ./parties { BySide, Side }
import ./stay { Stay }
import ./timekeeping

pub data Plan {
  hearing: Hearing,
  estimates: BySide<Estimates>,
  stays: Map<Text, Stay> = Map(),  // by witness id
}

pub fn Plan.stay(self, witness: Witness) -> Stay { @stays.get(witness.id) else Stay {} }

pub fn Plan.estimate(self, side: Side, witness: Witness) -> Estimate? {
  @estimates.get(side).get(witness.id)
}

pub fn Plan.budget(self, side: Side) -> Budget { @hearing.budget(side, @estimates.get(side)) }

pub fn Plan.with_estimates(self, side: Side, entered: Estimates) -> Plan {
  var changed = self
  match side {
    :claimant => changed.estimates.claimant = entered
    :respondent => changed.estimates.respondent = entered
  }

  changed
}

pub fn Plan.with_move(take self, witness_id: Str, before_id: Text?) -> Plan {
  var changed = self
  changed.hearing.witnesses = hearing.reordered(@hearing.witnesses, witness_id, before_id)
  changed
}

pub fn Plan.awaits_estimate(self, side: Side, witness: Witness) -> Bool {
  not witness.is_released() and @estimate(side, witness) is none
}

// A side that has given no estimate has none to run past, and an overrun ends with the release.
pub fn Plan.has_overrun(self, side: Side, witness: Witness) -> Bool {
  witness.is_part_heard()
    and @estimate(side, witness) is some(given)
    and witness.used(side) > given.longest
}

// Whether a side has yet to say how long it will be with a witness.
pub fn Plan.is_open_ended(self, side: Side, witness: Witness) -> Bool {
  @awaits_estimate(side, witness) or @has_overrun(side, witness)
}

// What's still to come from both sides. An estimate that hasn't been given counts for nothing.
pub fn Plan.shortest(self, witness: Witness) -> Int {
  witness.still_to_come(:claimant, @estimate(:claimant, witness)?.shortest else 0)
    + witness.still_to_come(:respondent, @estimate(:respondent, witness)?.shortest else 0)
}

pub fn Plan.longest(self, witness: Witness) -> Int {
  witness.still_to_come(:claimant, @estimate(:claimant, witness)?.longest else 0)
    + witness.still_to_come(:respondent, @estimate(:respondent, witness)?.longest else 0)
}

// A window in sitting minutes. The witness is called from `earliest` to `latest`, and is then
// questioned for up to `longest`.
pub data Span { earliest: Int, latest: Int, longest: Int }

// Even a witness whom nobody questions has to be there to be called.
pub fn Span.last_minute(self) -> Int { @latest + max(@longest - 1, 0) }

// It counts on from the last recorded time.
pub fn Plan.span(self, calendar: Calendar, position: Size) -> Span {
  require position < @hearing.witnesses.size

  earlier = @hearing.witnesses[..position]
  start = timekeeping.elapsed(calendar, @hearing.witnesses)
  Span {
    earliest: start + earlier.sum(witness => @shortest(witness)),
    latest: start + earlier.sum(witness => @longest(witness)),
    longest: @longest(@hearing.witnesses[position]),
  }
}

// However long the earlier witnesses really take, so long as each keeps to the estimates, the next
// is never called outside their window.
pub proof fn is_called_within_window(plan: Plan, calendar: Calendar, taken: [Size]) {
  require taken.size < plan.hearing.witnesses.size
  require every i in 0..taken.size {
    plan.shortest(plan.hearing.witnesses[i]) <= taken[i] <= plan.longest(plan.hearing.witnesses[i])
  }

  spec span = plan.span(calendar, taken.size)
  claim span.earliest
    <= timekeeping.elapsed(calendar, plan.hearing.witnesses) + taken.sum()
    <= span.latest

  if taken.size > 0 {
    is_called_within_window(plan, calendar, taken[..taken.size - 1])
  }
}
