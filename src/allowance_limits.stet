// The two limits that an allowance sets, and the words in which each refuses a change.
//
// `check_no_further_over` counts the time that's been used, so that a side can't plan it again. But
// an overrun has to be recorded, so this limit lets a side stay over, and isn't put on a change to
// recorded time. `check_longest_fit` is put on that too, and so stops a release from being undone
// once the time that it freed has been spent. But it forgets what was used on released witnesses.
//
// Until time is recorded the two agree, and later a change can still break both. The first to be
// checked picks the refusal, so that's `check_no_further_over`, which words it for whoever is
// saving.
import calls { CallError }
import ../share/estimate { Estimates }
import ../share/hearing { Hearing }
import ../share/parties { Side }
import ../share/wording { duration }

// For a team's change to its estimates.
pub fn check_estimates(listed: Hearing, side: Side, former: Estimates, entered: Estimates) {
  spec is_further_over = listed.over_by(side, entered) > listed.over_by(side, former)
  claim succeeds == (not is_further_over and listed.allows(side, entered))

  check_no_further_over(:estimates, listed, side, entered, was_over: listed.over_by(side, former))
  check_longest_fit(listed, side, entered)
}

// For the secretary's change to a side's allowance. Saving the hearing then checks the other limit.
pub fn check_allowance(saved: Hearing, changed: Hearing, side: Side, entered: Estimates) {
  claim fails == (changed.over_by(side, entered) > saved.over_by(side, entered))

  check_no_further_over(:allowance, changed, side, entered, was_over: saved.over_by(side, entered))
}

type Saving = estimates | allowance

fn check_no_further_over(
  saving: Saving,
  listed: Hearing,
  side: Side,
  entered: Estimates,
  was_over: Int,
) {
  if listed.over_by(side, entered) > was_over { fail further_over(saving, listed, side, entered) }
}

// Until time is recorded, a side's planned time is just its longest estimates.
fn further_over(saving: Saving, listed: Hearing, side: Side, entered: Estimates) -> CallError {
  budget = listed.budget(side, entered)
  (over, used, planned) =
    (duration(budget.over_by()), duration(budget.used), duration(budget.planned))
  calls.invalid(match saving {
    _ if listed.has_recorded_time() => "That would put the {side.name} {over} over its allowance, with {used} used and {planned} planned. Nothing was saved."
    :estimates => "Your longest estimates add up to {planned}, which is {over} more than your allowance. Nothing was saved."
    :allowance => "The {side.name}'s longest estimates already add up to {planned}. Its team has to shorten them before you can allow it less."
  })
}

pub fn check_longest_fit(listed: Hearing, side: Side, entered: Estimates) {
  claim succeeds == listed.allows(side, entered)

  if listed.allows(side, entered) { return }
  total = duration(listed.longest_total(entered))
  allowed = duration(listed.allowances.get(side).in_minutes())
  fail calls.invalid(
    "The {side.name}'s longest estimates for the witnesses who aren't released would add up to {total}, which is more than its allowance of {allowed}. Its team has to shorten them."
  )
}
