// What has yet to be entered before a timetable can be relied on, and whose job each thing is.
import ../../share/hearing { Witness }
import ../../share/parties { Capacity, Side }
import ../../share/plan { Plan }
import ../../src/hearings { Summary }
import ./hearing_header { Section }

// Where a chore is done.
type Place = screen(Section) | answer_form(Witness)

data Chore { key text: Text, whose: Capacity, place: Place }

pub view ToDoList(summary: Summary, plan: Plan, on.answer: Witness) {
  chores =
    secretary_chores(plan, summary.seated) + Side.all.flat_map(side => team_chores(plan, side))

  if chores.is_empty() { return }
  <div class="card stack to-do">
    <h2>"Still to do"</h2>
    <ul class="list">
      for chore in chores {
        <li>
          <p>
            if chore.whose == summary.capacity {
              match chore.place {
                :screen(section) => <a href="/hearings/{summary.id}/{section.name}">{chore.text}</a>
                :answer_form(witness) => <button class="link" on.click={on.answer(witness)}>
                  {chore.text}
                </button>
              }
            } else {
              {chore.text}
            }
          </p>
          <span class="badge {chore.whose.name}">{chore.whose.label}</span>
        </li>
      }
    </ul>
  </div>
}

fn secretary_chores(plan: Plan, seated: [Capacity]) -> List<Chore> {
  var chores = List<(Text, Section)>()
  if plan.hearing.days.is_empty() { chores.push(("Set the sitting hours", :days)) }
  if plan.hearing.witnesses.is_empty() { chores.push(("List the witnesses", :witnesses)) }
  if Side.all.any(side => plan.hearing.allowances.get(side).in_minutes() == 0) {
    chores.push(("Give each side its allowance", :estimates))
  }

  for side in Side.all {
    if not seated.has(side.team()) { chores.push(("Add the {side.name}'s team", :participants)) }
  }

  chores.map(((text, section)) => Chore { text, whose: :secretary, place: :screen(section) })
}

fn team_chores(plan: Plan, side: Side) -> List<Chore> {
  var chores = List<(Text, Place)>()
  if plan.hearing.part_heard() is some(witness) and plan.has_overrun(side, witness) {
    name = plan.hearing.name_of(witness)
    chores.push(("Say how much longer the {side.name} needs with {name}", :answer_form(witness)))
  }

  unestimated = plan.hearing.witnesses.count(it => plan.awaits_estimate(side, it))
  if unestimated > 0 {
    chores.push(
      (
        "Enter the {side.name}'s estimates for {unestimated.with_noun("witness", "witnesses")}",
        :screen(:estimates),
      )
    )
  }

  undated = plan.hearing.witnesses.count(
    it => it.side == side and not it.is_released() and not plan.stay(it).is_given()
  )
  if undated > 0 {
    chores.push(
      ("Give available days for {undated} of the {side.name}'s witnesses", :screen(:availability))
    )
  }

  chores.map(((text, place)) => Chore { text, whose: side.team(), place })
}
