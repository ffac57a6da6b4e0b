// Everything about a hearing that its secretary decides.
import json { Json }
import time
import ./direction { isolated }
import ./estimate { Answer, Estimate, Estimates, Minutes }
import ./parties { BySide, Side }
import ./sitting_days { SittingDays }
import ./timing { Timing }

pub const max_witnesses = 100

// A form shows the message that follows each `where`.
pub type Name = Text
  where not it.is_blank() and it.char_count() <= 100, "Enter a name of up to 100 characters."

pub type Remark = Text where it.char_count() <= 200, "Keep this to 200 characters."

pub data Details { claimant: Name, respondent: Name, reference: Remark, venue: Remark }

pub fn Details.title(self) -> Text { "{isolated(@claimant)} v {isolated(@respondent)}" }

pub fn Details.subtitle(self) -> Text {
  parts: List<Text> = [@reference, @venue]
  parts.filter(part => not part.is_blank()).map(part => isolated(part)).join(" · ")
}

pub data Profile { name: Name, description: Remark }

pub fn Profile.in_full(self) -> Text {
  if @description.is_blank() {
    isolated(@name)
  } else {
    "{isolated(@name)}, {isolated(@description)}"
  }
}

// One appearance. Someone who gives evidence twice is listed twice.
pub data Witness { key id: Text, side: Side, profile: Profile, timing: Timing? = none }

pub fn Witness.shown_name(self) -> Text { isolated(@profile.name) }

// How far their evidence has got, with what was recorded.
pub type Stage = unheard | part_heard(Timing) | released(Timing)

pub fn Witness.stage(self) -> Stage {
  recorded = @timing else return :unheard
  match recorded.outcome {
    :part_heard => :part_heard(recorded)
    :released => :released(recorded)
  }
}

pub fn Witness.has_recorded_time(self) -> Bool { @timing is not none }

pub fn Witness.is_released(self) -> Bool { @timing?.outcome == :released }

pub fn Witness.is_part_heard(self) -> Bool { @timing?.outcome == :part_heard }

// The minutes that a side has used on them.
pub fn Witness.used(self, side: Side) -> Int { (@timing else return 0).used.get(side) }

// What's left of the minutes that a side has estimated for their whole appearance.
pub fn Witness.still_to_come(self, side: Side, estimated: Minutes) -> Int {
  if @is_released() { 0 } else { max(estimated - @used(side), 0) }
}

// What a side's estimate already says to "How much longer?". It's none if there's no estimate.
pub fn Witness.standing_answer(self, side: Side, estimated: Estimate?) -> Answer? {
  Estimate { shortest, longest } = try estimated
  Answer { fewest: @still_to_come(side, shortest), most: @still_to_come(side, longest) }
}

pub fn last_timing(order: [Witness]) -> Timing? {
  claim (result is none) == order.all(it => it.timing is none)
  claim every i in 0..order.size {
    if order[i].timing is not none and every j in i + 1..order.size { order[j].timing is none } {
      result == order[i].timing
    }
  }

  order.last_where(witness => witness.timing is not none)?.timing
}

pub type Hours = Int where 0 <= it <= 2_400, "Enter from 0 to 2,400 hours."
pub type MinutesPast = Int where 0 <= it <= 59, "Enter from 0 to 59 minutes."

// A side's total time for questioning witnesses.
pub data Allowance { hours: Hours = 0, minutes: MinutesPast = 0 }

pub fn Allowance.in_minutes(self) -> Int { @hours * 60 + @minutes }

pub data Hearing {
  details: Details,
  days: SittingDays = [],
  witnesses: List<Witness> = [],  // in the order that they're called
  allowances: BySide<Allowance> = BySide { claimant: Allowance {}, respondent: Allowance {} },
}

// Every participant is sent all of it, so nothing that's one side's secret belongs in it.
pub Hearing is Json

pub fn Hearing.dates(self) -> List<time.Date> { @days.map(day => day.date) }

// Names an appearance, with its place in the order if another has the same name.
pub fn Hearing.name_of(self, witness: Witness) -> Text {
  name = witness.shown_name()
  if @witnesses.count(it => it.profile.name == witness.profile.name) <= 1 { return name }
  position = @witnesses.find_where(it => it.id == witness.id) else panic("the witness is listed")
  "{name} (number {position + 1})"
}

pub fn Hearing.has_recorded_time(self) -> Bool { last_timing(@witnesses) is not none }

// There's at most one, since everyone before them is released.
pub fn Hearing.part_heard(self) -> Witness? { @witnesses.first_where(it => it.is_part_heard()) }

// An estimate no longer counts once its witness is released, or has been taken off the list.
pub fn Hearing.longest_total(self, estimates: Estimates) -> Int {
  @witnesses.sum(it => if it.is_released() { 0 } else { estimates.get(it.id)?.longest else 0 })
}

pub fn Hearing.allows(self, side: Side, estimates: Estimates) -> Bool {
  // The store's rule and the mutations both call this, so only a claim would notice a slip in it.
  spec allowed = if side is :claimant { @allowances.claimant } else { @allowances.respondent }
  spec total = @witnesses.sum(it => {
    if it.timing?.outcome != :released and estimates.get(it.id) is some(given) {
      given.longest
    } else {
      0
    }
  })

  claim result == (total <= allowed.hours * 60 + allowed.minutes)

  @longest_total(estimates) <= @allowances.get(side).in_minutes()
}

// How a side's time stands, in minutes. `planned` is the longest that's still to come from it.
pub data Budget { allowed: Int, used: Int, planned: Int }

pub fn Budget.unused(self) -> Int { max(@allowed - @used, 0) }

pub fn Budget.committed(self) -> Int { @used + @planned }

pub fn Budget.over_by(self) -> Int { max(@committed() - @allowed, 0) }

pub fn Budget.spare(self) -> Int { max(@allowed - @committed(), 0) }

pub fn Hearing.budget(self, side: Side, estimates: Estimates) -> Budget {
  Budget {
    allowed: @allowances.get(side).in_minutes(),
    used: @witnesses.sum(it => it.used(side)),
    planned: @witnesses.sum(it => it.still_to_come(side, estimates.get(it.id)?.longest else 0)),
  }
}

// By how much a side's used and planned time exceed its allowance, or 0 if they don't.
pub fn Hearing.over_by(self, side: Side, estimates: Estimates) -> Int {
  // A witness counts for the minutes used, or until they're released for the longest, if that's
  // more.
  spec allowed = if side is :claimant { @allowances.claimant } else { @allowances.respondent }
  spec total = @witnesses.sum(it => {
    longest: Int = estimates.get(it.id)?.longest else 0
    used: Int =
      (if side is :claimant { it.timing?.used.claimant } else { it.timing?.used.respondent }) else 0
    if it.timing?.outcome == :released { used } else { max(used, longest) }
  })

  claim result == max(total - allowed.hours * 60 - allowed.minutes, 0)

  @budget(side, estimates).over_by()
}

// Moves one witness to just before another, or else to the end. If either isn't listed, nobody
// moves.
pub fn reordered(order: [Witness], moved_id: Str, before_id: Text?) -> List<Witness> {
  // Nobody is dropped or listed twice.
  claim is_permutation(result, order)

  from = order.find_where(witness => witness.id == moved_id) else return order
  var others: List<Witness> = order
  moved = others.remove(from)
  to = match before_id {
    some(id) => others.find_where(witness => witness.id == id) else return order
    none => others.size
  }

  others.insert(to, moved)
  others
}
