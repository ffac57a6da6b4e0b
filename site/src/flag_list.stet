// The witnesses who are flagged, why, and what would help.
import ../../share/calendar { LocalTime }
import ../../share/flags { Flag }
import ../../share/hearing { Witness }
import ../../share/plan { Plan }
import ../../share/sitting_days { minute_of_day }
import ../../share/stay { Stay }
import ../../share/suggestion
import ../../share/timetable { Appearance }
import ../../share/wording
import ../../src/hearings { Summary }
import ../../src/witnesses
import ./witness_parts { StatusBadges }

pub view FlagList(summary: Summary, plan: Plan, appearances: List<Appearance>) {
  flagged = appearances.filter(it => not it.flags.is_empty())

  if flagged.is_empty() { return }
  <ul class="card list flags" aria-label="Flagged witnesses">
    for appearance in flagged key appearance.witness.id {
      <li>
        <div>
          <div class="row">
            <strong>{appearance.witness.shown_name()}</strong>
            <StatusBadges
              is_part_heard={appearance.witness.is_part_heard()}
              status={appearance.status()}
            />
          </div>
          <p class="reason">{reasons(appearance)}</p>
        </div>
        <Remedy summary={summary} plan={plan} witness={appearance.witness}/>
      </li>
    }
  </ul>
}

view Remedy(summary: Summary, plan: Plan, witness: Witness) {
  live found = suggestion.find(plan, witness.id)

  suggested = @found else return
  next = plan.hearing.witnesses.first_where(it => it.id == suggested.before_id)
  place: Text = if next is some(other) { "before {plan.hearing.name_of(other)}" } else { "last" }

  <p class="remedy">"Calling them {place} would lift this, and raise no other flag."</p>
  if summary.capacity == :secretary {
    <button
      class="small screen-only"
      aria-label="Move {witness.shown_name()} to number {suggested.number}"
      on.click={await Server.witnesses.move_as_suggested(summary.id, suggested)}
    >
      "Move to number {suggested.number}"
    </button>
  }
}

fn reasons(appearance: Appearance) -> Text {
  appearance.flags.map(flag => reason(appearance, flag)).join(" ")
}

fn reason(appearance: Appearance, flag: Flag) -> Text {
  leaves = leaving(appearance.stay)
  match flag {
    :called_after_leaving =>
      "{leaves}, but can't be called until {time_or_end(appearance.earliest)}."
    :may_have_left => "{leaves}, but might not be called until {time_or_end(appearance.latest)}."
    :may_leave_part_heard =>
      "{leaves}, but might not be released until {time_or_end(appearance.released_by)}."
    :may_be_away => {
      away = appearance.days_needed.filter(date => appearance.stay.is_away(date))
      "Could be needed on {wording.days(away)}, but isn't available then."
    }
    :may_not_be_reached => "The last sitting could end before they're called."
    :may_not_finish => "The last sitting could end before their evidence does."
  }
}

fn leaving(stay: Stay) -> Text {
  date = stay.days.max() else return ""
  leaves = stay.leaves_at else return "Leaves after {wording.day(date)}"
  "Leaves on {wording.day(date)} at {wording.clock(minute_of_day(leaves))}"
}

fn time_or_end(at: LocalTime?) -> Text {
  at.map(wording.day_and_time) else "after the last sitting"
}
