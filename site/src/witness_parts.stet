// How a witness is shown, on whichever screen.
import icons { Icon }
import ../../share/calendar { LocalTime }
import ../../share/flags { Flag }
import ../../share/hearing { Witness }
import ../../share/timetable { Status }
import ../../share/wording

pub view WitnessName(witness: Witness) {
  <div class="witness {witness.side.name}">
    <strong>{witness.profile.name}</strong>
    <small>
      <span class="side-name">{witness.side.label}</span>
      if not witness.profile.description.is_blank() { " · {witness.profile.description}" }
    </small>
  </div>
}

pub view CallTime(at: LocalTime?, ...span) {
  <span ...>
    if at is some(known) {
      {wording.day_and_time(known)}
    } else {
      <span class="muted">"No sitting time"</span>
    }
  </span>
}

pub view StatusBadge(status: Status) {
  match status {
    :flagged(flag) => <span class="badge danger"><Icon name={icon_for(flag)}/>{flag.label}</span>
    :no_sitting_days => <span class="badge">"Awaiting sitting days"</span>
    :no_available_days => <span class="badge warning">"Awaiting available days"</span>
    :provisional => <span class="badge warning">"Provisional"</span>
    :clear => <span class="badge success"><Icon name={icons.check}/>"Clear"</span>
  }
}

table icon_for(flag: Flag) -> icons.Drawing {
  :called_after_leaving or :may_have_left or :may_leave_part_heard => icons.plane_takeoff
  :may_be_away                           => icons.calendar_x
  :may_not_be_reached or :may_not_finish => icons.hourglass
}
