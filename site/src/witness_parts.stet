// How a witness is shown, on whichever screen.
import icons { Icon }
import ../../share/calendar { LocalTime }
import ../../share/direction { isolated }
import ../../share/flags { Flag }
import ../../share/hearing { Witness }
import ../../share/stay { Stay }
import ../../share/timetable { Appearance, Status }
import ../../share/wording

fn no_time(status: Status) -> Text {
  if status is :no_sitting_days { wording.unknown } else { "No sitting time left" }
}

pub view WitnessName(witness: Witness) {
  <div class="witness {witness.side.name}">
    <strong>{witness.shown_name()}</strong>
    <small>
      <span class="side-name">{witness.side.label}</span>
      if not witness.profile.description.is_blank() { " · {isolated(witness.profile.description)}" }
    </small>
  </div>
}

// A witness's number in the order, and their name. Any `children` follow on the same row.
pub view NumberedWitness(number: Int, witness: Witness, children: view()) {
  <div class="order-row">
    <span class="ordinal">"{number}"</span>
    <WitnessName witness={witness}/>
    children()
  </div>
}

pub view CallTime(at: LocalTime?, status: Status, ...span) {
  <span ...>
    if at is some(known) {
      {wording.day_and_time(known)}
    } else if status is :released {
      <span class="muted">"–"</span>
    } else {
      <span class="muted">{no_time(status)}</span>
    }
  </span>
}

pub view StatusBadge(status: Status) {
  match status {
    :flagged(flag) => <span class="badge danger"><Icon name={icon_for(flag)}/>{flag.label}</span>
    :clear => <span class="badge success"><Icon name={icons.check}/>{status.label()}</span>
    :released => <span class="badge">{status.label()}</span>
    :part_heard => <span class="badge primary">{status.label()}</span>
    else => <span class="badge warning">{status.label()}</span>
  }
}

// A part-heard witness is shown as that, even if they're also flagged or something is awaited.
pub view StatusBadges(is_part_heard: Bool, status: Status) {
  if is_part_heard and status is not :part_heard { <StatusBadge status={:part_heard}/> }
  <StatusBadge status={status}/>
}

// A witness's status, with when they were released or will resume.
pub view Standing(appearance: Appearance) {
  <div class="standing">
    if appearance.witness.has_recorded_time() { <small>{window_text(appearance)}</small> }
    <StatusBadges is_part_heard={appearance.witness.is_part_heard()} status={appearance.status()}/>
  </div>
}

table icon_for(flag: Flag) -> icons.Drawing {
  :called_after_leaving or :may_have_left or :may_leave_part_heard => icons.plane_takeoff
  :may_be_away                           => icons.calendar_x
  :may_not_be_reached or :may_not_finish => icons.hourglass
}

pub view WindowAndStatus(appearance: Appearance) {
  <div class="window">
    <p>{window_text(appearance)}</p>
    <div class="badges">
      <StatusBadges
        is_part_heard={appearance.witness.is_part_heard()}
        status={appearance.status()}
      />
    </div>
  </div>
}

fn window_text(appearance: Appearance) -> Text {
  match (appearance.witness.stage(), appearance.earliest) {
    (:released(recorded), _) => "Released {wording.day_and_time(recorded.at())}"
    (_, none) => no_time(appearance.status())
    (:part_heard(_), some(resumes)) => "Resumes {wording.day_and_time(resumes)}"
    (:unheard, some(earliest)) => range_text(earliest, appearance.latest)
  }
}

fn range_text(earliest: LocalTime, latest: LocalTime?) -> Text {
  from = wording.day_and_time(earliest)
  match latest {
    none => "{from} at the earliest"
    some(to) if to == earliest => from
    some(to) if to.date == earliest.date => "{from} to {wording.clock(to.minute)}"
    some(to) => "{from} to {wording.day_and_time(to)}"
  }
}

pub view StayText(stay: Stay) {
  <small class="stay-days">
    if stay.is_given() { "Available " }
    {wording.availability(stay)}
    if not stay.note.is_blank() { " · {isolated(stay.note)}" }
  </small>
}
