// Finds the shortest move that would clear a flagged witness, at nobody else's expense.
import ./calendar { Calendar }
import ./flags
import ./hearing { Witness }
import ./plan { Plan, Span }

// `before_id` is the witness whom they'd then come before, and `number` their new place, from 1.
pub data Suggestion { witness_id: Text, before_id: Text?, number: Int }

pub fn find(plan: Plan, witness_id: Str) -> Suggestion? {
  order = plan.hearing.witnesses
  from = try order.find_where(witness => witness.id == witness_id)
  calendar = Calendar(plan.hearing.days)
  if flags.raised(calendar, plan.span(from), plan.stay(order[from])).is_empty() { return none }

  places = [-1, 1].filter_map(step => nearest_place(plan, calendar, from, step))
  to = try places.min_by(place => (place - from).abs())
  before_id = order.get(if to < from { to } else { to + 1 })?.id
  Suggestion { witness_id, before_id, number: to + 1 }
}

// Moves a witness past one neighbor at a time, earlier if `step` is -1 and later if it's 1. However
// far they go, a neighbor whom they've passed is shifted by the same amount. So the search ends at
// the first neighbor who would get a new flag.
fn nearest_place(plan: Plan, calendar: Calendar, from: Size, step: Int) -> Int? {
  mover = plan.hearing.witnesses[from]
  var place: Int = from, span = plan.span(from)
  loop {
    place += step
    neighbor = try plan.hearing.witnesses.get(place)
    (their_span, their_stay) = (plan.span(place), plan.stay(neighbor))
    had = flags.raised(calendar, their_span, their_stay)
    would_have = flags.raised(calendar, shifted(their_span, plan, mover, -step), their_stay)
    if not would_have.all(flag => had.has(flag)) { return none }

    span = shifted(span, plan, neighbor, step)
    if flags.raised(calendar, span, plan.stay(mover)).is_empty() { return place }
  }
}

// A span once `other` has been put ahead of it, if `sign` is 1, or behind it, if that's -1.
fn shifted(span: Span, plan: Plan, other: Witness, sign: Int) -> Span {
  Span {
    ..span,
    earliest: span.earliest + sign * plan.shortest(other),
    latest: span.latest + sign * plan.longest(other),
  }
}
