// How a witness is shown, on whichever screen.
import icons { Icon }
import ../../share/calendar { LocalTime }
import ../../share/flags { Flag }
import ../../share/hearing { Witness }
import ../../share/stay { Stay }
import ../../share/timetable { Appearance, Status }
import ../../share/wording

fn no_time(status: Status) -> Text {
  if status is :no_sitting_days { wording.unknown } else { "No sitting time left" }
}

pub view WitnessName(witness: Witness) {
  <div class="witness {witness.side.name}">
    <strong>{witness.profile.name}</strong>
    <small>
      <span class="side-name">{witness.side.label}</span>
      if not witness.profile.description.is_blank() { " · {witness.profile.description}" }
    </small>
  </div>
}

pub view CallTime(at: LocalTime?, status: Status, ...span) {
  <span ...>
    if at is some(known) {
      {wording.day_and_time(known)}
    } else {
      <span class="muted">{no_time(status)}</span>
    }
  </span>
}

pub view StatusBadge(status: Status) {
  match status {
    :flagged(flag) => <span class="badge danger"><Icon name={icon_for(flag)}/>{flag.label}</span>
    :clear => <span class="badge success"><Icon name={icons.check}/>{status.label()}</span>
    else => <span class="badge warning">{status.label()}</span>
  }
}

table icon_for(flag: Flag) -> icons.Drawing {
  :called_after_leaving or :may_have_left or :may_leave_part_heard => icons.plane_takeoff
  :may_be_away                           => icons.calendar_x
  :may_not_be_reached or :may_not_finish => icons.hourglass
}

pub view WindowAndStatus(appearance: Appearance) {
  <div class="window">
    <p>{window_text(appearance)}</p>
    <StatusBadge status={appearance.status()}/>
  </div>
}

fn window_text(appearance: Appearance) -> Text {
  earliest = appearance.earliest else return no_time(appearance.status())
  from = wording.day_and_time(earliest)
  match appearance.latest {
    none => "{from} at the earliest"
    some(latest) if latest == earliest => from
    some(latest) if latest.date == earliest.date => "{from} to {wording.clock(latest.minute)}"
    some(latest) => "{from} to {wording.day_and_time(latest)}"
  }
}

pub view StayText(stay: Stay) {
  <small class="stay-days">
    if stay.is_given() { "Available " }
    {wording.availability(stay)}
    if not stay.note.is_blank() { " · {stay.note}" }
  </small>
}
