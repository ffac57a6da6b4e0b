// How recorded times have to fit a hearing's sittings, and what they leave as the tribunal's time.
import ./calendar { Calendar }
import ./hearing { Hearing, Witness }
import ./wording

// The sitting minutes from the previous release to a witness's recorded time, and how many of them
// neither side used.
pub data Stretch { from: Int, to: Int, tribunal: Int }

// It's none for a witness with no recorded time.
pub fn stretch(calendar: Calendar, order: [Witness], position: Size) -> Stretch? {
  require position < order.size

  own = try order[position].timing
  (from, to) = (elapsed(calendar, order[..position]), calendar.elapsed_by(own.at()))
  Stretch { from, to, tribunal: to - from - own.both_sides() }
}

// The sitting minutes up to the last recorded time.
pub fn elapsed(calendar: Calendar, order: [Witness]) -> Int {
  calendar.elapsed_by((hearing.last_timing(order) else return 0).at())
}

pub fn tribunal_total(calendar: Calendar, order: [Witness]) -> Int {
  elapsed(calendar, order) - order.sum(it => it.used(:claimant) + it.used(:respondent))
}

// The first witness with recorded time who wouldn't be in the same place in a changed list.
pub fn displaced(former: [Witness], listed: [Witness]) -> Witness? {
  claim (result is none) == keeps_places(former, listed)

  for position, witness in former {
    if witness.timing is not none and listed.get(position)?.id != witness.id { return witness }
  }

  none
}

// Says whose figures can't stand, and why. It's none if they all can.
pub fn objection(listed: Hearing) -> Text? {
  claim (result is none) == is_sound(listed)

  calendar = Calendar(listed.days)
  for position in 0..listed.witnesses.size {
    if objection_at(calendar, listed, position) is some(reason) { return reason }
  }

  none
}

fn objection_at(calendar: Calendar, listed: Hearing, position: Size) -> Text? {
  require position < listed.witnesses.size
  claim (result is none) == stands(calendar, listed.witnesses, position)

  witness = listed.witnesses[position]
  own = try witness.timing
  (name, at) = (listed.name_of(witness), wording.day_and_time(own.at()))
  if listed.witnesses[..position].last() is some(previous) {
    if not previous.is_released() {
      return "{name} can't have recorded time unless {listed.name_of(previous)}, who comes before them, is released."
    }

    if previous.timing is some(release) and own.at() < release.at() {
      return "{name}'s time, {at}, would be before {listed.name_of(previous)}'s release."
    }
  }

  if not calendar.is_in_session(own.at()) {
    return "{name}'s time, {at}, wouldn't be in a session."
  }

  Stretch { from, to, tribunal } = try stretch(calendar, listed.witnesses, position)
  if tribunal >= 0 { return none }
  since = if position == 0 { "the first sitting began" } else { "the previous release" }
  "{name}'s {own.both_sides()} min wouldn't fit in the {to - from} min of sitting time since {since}."
}

// ## For the proofs

// These two are opaque, so that a mutation's proof needn't look inside them.
pub spec fn keeps_places(former: [Witness], listed: [Witness]) -> Bool {
  opaque

  claim if former.size == 0 { result }

  every i in 0..former.size {
    if former[i].timing is not none { i < listed.size and listed[i].id == former[i].id }
  }
}

pub spec fn is_sound(listed: Hearing) -> Bool {
  opaque
  all_stand(Calendar(listed.days), listed.witnesses)
}

pub spec fn all_stand(calendar: Calendar, order: [Witness]) -> Bool {
  every position in 0..order.size { stands(calendar, order, position) }
}

spec fn stands(calendar: Calendar, order: [Witness], position: Int) -> Bool {
  own = order[position].timing else return true
  (sat, used) = (calendar.elapsed_by(own.at()), own.used.claimant + own.used.respondent)
  calendar.is_in_session(own.at())
    and if position == 0 {
      used <= sat
    } else {
      order[position - 1].timing is some(previous)
        and previous.outcome is :released
        and not own.at().is_before(previous.at())
        and used <= sat - calendar.elapsed_by(previous.at())
    }
}

// Up to the last recorded time, every sitting minute counts exactly once, for the claimant, the
// respondent or the tribunal.
pub proof fn counts_each_minute_once(calendar: Calendar, order: [Witness]) {
  require all_stand(calendar, order)

  claim every position in 0..order.size {
    if stretch(calendar, order, position) is some(own) { own.tribunal >= 0 }
  }

  claim tribunal_total(calendar, order) == tribunal_shares(calendar, order)
  claim order.sum(it => it.used(:claimant))
      + order.sum(it => it.used(:respondent))
      + tribunal_shares(calendar, order)
    == elapsed(calendar, order)

  if order.size > 0 { counts_each_minute_once(calendar, order[..order.size - 1]) }
}

// Adds up the tribunal's share of each witness's stretch.
spec fn tribunal_shares(calendar: Calendar, order: [Witness]) -> Int {
  if order.is_empty() { return 0 }
  last = order.size - 1
  tribunal_shares(calendar, order[..last]) + (stretch(calendar, order, last)?.tribunal else 0)
}

// A minute that's still to be sat isn't before any recorded time.
pub proof fn is_after_recorded(calendar: Calendar, order: [Witness], position: Size, minute: Int) {
  require all_stand(calendar, order)
    and position < order.size
    and minute >= elapsed(calendar, order)
  claim if order[position].timing is some(own) and calendar.time_after(minute) is some(at) {
    not at.is_before(own.at())
  }

  none_is_later(calendar, order, position)
}

// The last recorded time is also the latest.
proof fn none_is_later(calendar: Calendar, order: [Witness], position: Size) {
  require all_stand(calendar, order) and position < order.size
  claim if order[position].timing is some(own) {
    hearing.last_timing(order) is some(last) and not last.at().is_before(own.at())
  }

  if position + 1 < order.size {
    if order[position + 1].timing is none {
      none_follows(calendar, order, position + 1)
    } else {
      none_is_later(calendar, order, position + 1)
    }
  }
}

pub proof fn none_follows(calendar: Calendar, order: [Witness], position: Size) {
  require all_stand(calendar, order) and position < order.size and order[position].timing is none
  claim every i in position..order.size { order[i].timing is none }

  if position + 1 < order.size { none_follows(calendar, order, position + 1) }
}
