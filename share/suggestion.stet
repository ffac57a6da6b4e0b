// Finds the shortest move that would clear a flagged witness, at nobody else's expense. Nobody
// with recorded time is moved or passed.
import ./calendar { Calendar }
import ./flags
import ./hearing { Witness }
import ./plan { Plan, Span }

// `before_id` is the witness whom they'd then come before, and `number` their new place, from 1.
pub data Suggestion { witness_id: Text, before_id: Text?, number: Int }

pub fn find(plan: Plan, witness_id: Str) -> Suggestion? {
  order = plan.hearing.witnesses
  from = try order.find_where(witness => witness.id == witness_id)
  if order[from].timing is not none { return none }
  calendar = Calendar(plan.hearing.days)
  if flags.raised(calendar, plan.span(calendar, from), plan.stay(order[from])).is_empty() {
    return none
  }

  places = [-1, 1].filter_map(step => nearest_place(plan, calendar, from, step))
  to = try places.min_by(place => (place - from).abs())
  before_id = order.get(if to < from { to } else { to + 1 })?.id
  Suggestion { witness_id, before_id, number: to + 1 }
}

// Moves a witness past one neighbor at a time, earlier if `step` is -1 and later if it's 1. However
// far they go, a neighbor whom they've passed is shifted by the same amount. So if the first place
// that clears them would give a neighbor a new flag, so would any further one.
fn nearest_place(plan: Plan, calendar: Calendar, from: Size, step: Int) -> Int? {
  mover = plan.hearing.witnesses[from]
  stay = plan.stay(mover)
  var place: Int = from, span = plan.span(calendar, from), passed = List<Int>()
  loop {
    place += step
    neighbor = try plan.hearing.witnesses.get(place)
    if neighbor.timing is not none { return none }
    span = shifted(span, plan, neighbor, step)
    passed.push(place)
    if flags.raised(calendar, span, stay).is_empty() { break }
  }

  if passed.any(at => gets_new_flag(plan, calendar, at, mover, -step)) { none } else { place }
}

fn gets_new_flag(plan: Plan, calendar: Calendar, at: Size, mover: Witness, sign: Int) -> Bool {
  (span, stay) = (plan.span(calendar, at), plan.stay(plan.hearing.witnesses[at]))
  had = flags.raised(calendar, span, stay)
  flags.raised(calendar, shifted(span, plan, mover, sign), stay).any(flag => not had.has(flag))
}

// A span once `other` has been put ahead of it, if `sign` is 1, or behind it, if that's -1.
fn shifted(span: Span, plan: Plan, other: Witness, sign: Int) -> Span {
  Span {
    ..span,
    earliest: span.earliest + sign * plan.shortest(other),
    latest: span.latest + sign * plan.longest(other),
  }
}
