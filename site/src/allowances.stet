// How much of its time each side has used and estimated, and the secretary's form for setting that
// time.
import editing { Draft }
import ../../share/hearing { Allowance }
import ../../share/parties { BySide, Side }
import ../../share/plan { Plan }
import ../../share/wording
import ../../src/estimates
import ./layout { Field, FormButtons, FormDialog }

pub view AllowanceMeters(plan: Plan) {
  <div class="pairs">
    for side in Side.all { <AllowanceMeter plan={plan} side={side}/> }
  </div>
}

view AllowanceMeter(plan: Plan, side: Side) {
  live budget = plan.budget(side)
  live missing = plan.hearing.witnesses.count(witness => plan.awaits_estimate(side, witness))

  <div class="card allowance {side.name}" class.over={@budget.over_by() > 0}>
    <h3 class="side-name">{side.label}</h3>
    <strong>{balance(plan, side)}</strong>
    <div class="gauge">
      <div style.width="{min(100, @budget.committed() * 100 / max(@budget.allowed, 1))}%"></div>
    </div>
    if plan.hearing.has_recorded_time() {
      (left, whole) = (wording.duration(@budget.unused()), wording.duration(@budget.allowed))
      <small>
        <span>"{wording.duration(@budget.used)} used ·"</span>" "
        <span>"{left} left of {whole} ·"</span>" "
        <span>"{wording.duration(@budget.planned)} planned"</span>
      </small>
    } else {
      <small>
        "Longest estimates: {wording.duration(@budget.planned)} of {wording.duration(@budget.allowed)}"
      </small>
    }
    if @missing > 0 { <small>"{@missing} still to enter"</small> }
  </div>
}

// How a side's used and planned time compare with its allowance.
pub fn balance(plan: Plan, side: Side) -> Text {
  (budget, is_under_way) = (plan.budget(side), plan.hearing.has_recorded_time())
  if budget.allowed == 0 and not is_under_way { return "No allowance yet" }
  if budget.over_by() > 0 { return "{wording.duration(budget.over_by())} over" }

  // Once time is recorded, "left" means what hasn't been used.
  "{wording.duration(budget.spare())} {if is_under_way { "to spare" } else { "left" }}"
}

pub view AllowanceEditor(id: Text, saved: BySide<Allowance>, sitting_minutes: Int, on.close) {
  var draft = Draft.of(saved)

  <FormDialog title="Each side's total time" on.close={on.close()}>
    <form
      edits={edit @draft}
      key={id}
      on.submit={
        await Server.estimates.set_allowances(id, form)
        on.close()
      }
    >
      <p class="muted">"The tribunal sits for {wording.duration(sitting_minutes)} in all."</p>
      <AllowanceFields side={:claimant} allowance={edit @draft.claimant}/>
      <AllowanceFields side={:respondent} allowance={edit @draft.respondent}/>
      if @draft.value() is some(typed) {
        excess = typed.claimant.in_minutes() + typed.respondent.in_minutes() - sitting_minutes
        if excess > 0 {
          <p class="alert warning">
            "Together, that's {wording.duration(excess)} more than the tribunal sits."
          </p>
        }
      }
      <FormButtons accept="Save" on.cancel={on.close()}/>
    </form>
  </FormDialog>
}

view AllowanceFields(side: Side, edit allowance: Draft<Allowance>) {
  <div class="field-row">
    <Field label="{side.label}'s hours" inputmode="numeric" value={edit @allowance.hours} required/>
    <Field
      label="{side.label}'s minutes"
      inputmode="numeric"
      value={edit @allowance.minutes}
      required
    />
  </div>
}
