// How recorded times have to fit a hearing's sittings, and what they leave as the tribunal's time.
import ./calendar { Calendar }
import ./hearing { Hearing, Witness }
import ./wording

// The sitting minutes from the previous release to a witness's recorded time, and how many of them
// neither side used.
pub data Stretch { from: Int, to: Int, tribunal: Int }

// It's none for a witness with no recorded time.
pub fn stretch(calendar: Calendar, order: [Witness], position: Size) -> Stretch? {
  require position < order.size

  own = try order[position].timing
  (from, to) = (elapsed(calendar, order[..position]), calendar.elapsed_by(own.at()))
  Stretch { from, to, tribunal: to - from - own.both_sides() }
}

// The sitting minutes up to the last recorded time.
pub fn elapsed(calendar: Calendar, order: [Witness]) -> Int {
  calendar.elapsed_by((hearing.last_timing(order) else return 0).at())
}

pub fn tribunal_total(calendar: Calendar, order: [Witness]) -> Int {
  elapsed(calendar, order) - order.sum(it => it.used(:claimant) + it.used(:respondent))
}

// The first witness with recorded time who wouldn't be in the same place in a changed list.
pub fn displaced(former: [Witness], listed: [Witness]) -> Witness? {
  claim (result is none) == every i in 0..former.size {
    if former[i].timing is not none { i < listed.size and listed[i].id == former[i].id }
  }

  for position, witness in former {
    if witness.timing is not none and listed.get(position)?.id != witness.id { return witness }
  }

  none
}

// Says whose figures can't stand, and why. It's none if they all can.
pub fn objection(listed: Hearing) -> Text? {
  calendar = Calendar(listed.days)
  for position in 0..listed.witnesses.size {
    if objection_at(calendar, listed, position) is some(reason) { return reason }
  }

  none
}

fn objection_at(calendar: Calendar, listed: Hearing, position: Size) -> Text? {
  require position < listed.witnesses.size

  witness = listed.witnesses[position]
  own = try witness.timing
  (name, at) = (listed.name_of(witness), wording.day_and_time(own.at()))
  if listed.witnesses[..position].last() is some(previous) {
    if not previous.is_released() {
      return "{name} can't have recorded time unless {listed.name_of(previous)}, who comes before them, is released."
    }

    if previous.timing is some(release) and own.at().is_before(release.at()) {
      return "{name}'s time, {at}, would be before {listed.name_of(previous)}'s release."
    }
  }

  if not calendar.is_in_session(own.at()) {
    return "{name}'s time, {at}, wouldn't be in a session."
  }

  Stretch { from, to, tribunal } = try stretch(calendar, listed.witnesses, position)
  if tribunal >= 0 { return none }
  since = if position == 0 { "the first sitting began" } else { "the previous release" }
  "{name}'s {own.both_sides()} min wouldn't fit in the {to - from} min of sitting time since {since}."
}
