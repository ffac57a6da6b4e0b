// What has yet to be entered before a timetable can be relied on, and whose job each thing is.
import ../../share/parties { Capacity, Side }
import ../../share/plan { Plan }
import ../../src/hearings { Summary }
import ./hearing_header { Section }

data Chore { key text: Text, whose: Capacity, section: Section }

pub view ToDoList(summary: Summary, plan: Plan) {
  chores =
    secretary_chores(plan, summary.seated) + Side.all.flat_map(side => team_chores(plan, side))

  if chores.is_empty() { return }
  <div class="card stack to-do">
    <h2>"Still to do"</h2>
    <ul class="list">
      for chore in chores {
        <li>
          <p>
            if chore.whose == summary.capacity {
              <a href="/hearings/{summary.id}/{chore.section.name}">{chore.text}</a>
            } else {
              {chore.text}
            }
          </p>
          <span class="badge {chore.whose.name}">{chore.whose.label}</span>
        </li>
      }
    </ul>
  </div>
}

fn secretary_chores(plan: Plan, seated: [Capacity]) -> List<Chore> {
  var chores = List<(Text, Section)>()
  if plan.hearing.days.is_empty() { chores.push(("Set the sitting hours", :days)) }
  if plan.hearing.witnesses.is_empty() { chores.push(("List the witnesses", :witnesses)) }
  if Side.all.any(side => plan.hearing.allowances.get(side).in_minutes() == 0) {
    chores.push(("Give each side its allowance", :estimates))
  }

  for side in Side.all {
    if not seated.has(side.team()) { chores.push(("Add the {side.name}'s team", :participants)) }
  }

  chores.map(((text, section)) => Chore { text, whose: :secretary, section })
}

fn team_chores(plan: Plan, side: Side) -> List<Chore> {
  var chores = List<(Text, Section)>()
  unestimated = plan.hearing.witnesses.count(it => plan.awaits_estimate(side, it))
  if unestimated > 0 {
    chores.push(
      (
        "Enter the {side.name}'s estimates for {unestimated.with_noun("witness", "witnesses")}",
        :estimates,
      )
    )
  }

  undated = plan.hearing.witnesses.count(
    it => it.side == side and not it.is_released() and not plan.stay(it).is_given()
  )
  if undated > 0 {
    chores.push(("Give available days for {undated} of the {side.name}'s witnesses", :availability))
  }

  chores.map(((text, section)) => Chore { text, whose: side.team(), section })
}
