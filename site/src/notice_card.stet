// What a witness sees of their own appearance.
import ../../share/calendar { LocalTime }
import ../../share/direction { isolated }
import ../../share/notice { Notice }
import ../../share/timetable { Status }
import ./day_strip { DayStrip, DayStripKey }
import ./sign_in_address { SignInAddress }
import ./witness_parts { CallTime, StatusBadges, StayText }

pub view NoticeCard(notice: Notice) {
  <article class="card stack witness-notice">
    <p class="origin">"Sender: "<SignInAddress address={notice.sender}/></p>
    <div class="row">
      <hgroup>
        <h2>"{isolated(notice.name)}, for the {notice.side.name}"</h2>
        <p>{notice.title}</p>
        <p>{isolated(notice.venue)}</p>
      </hgroup>
      <span class="end badges">
        <StatusBadges is_part_heard={notice.outcome == :part_heard} status={notice.status}/>
      </span>
    </div>
    if notice.outcome == :released {
      <dl class="stats">
        <Time label="Released at" at={notice.released_by} status={notice.status}/>
      </dl>
      <small class="muted">"That's Singapore time, as the tribunal's secretary recorded it."</small>
    } else {
      <StillNeeded notice={notice}/>
    }
  </article>
}

view Time(label: Str, at: LocalTime?, status: Status) {
  <div><dt>{label}</dt><dd><CallTime at={at} status={status}/></dd></div>
}

view StillNeeded(notice: Notice) {
  <dl class="stats">
    if notice.outcome == :part_heard {
      <Time label="You resume at" at={notice.earliest} status={notice.status}/>
    } else {
      <Time label="Be ready from" at={notice.earliest} status={notice.status}/>
      <Time label="Called at the latest" at={notice.latest} status={notice.status}/>
    }
    <Time label="Released by" at={notice.released_by} status={notice.status}/>
  </dl>
  if notice.status is :flagged(_) {
    <p class="alert danger">
      "Your evidence may not fit the time available. Speak to your lawyers before you travel."
    </p>
  }
  if notice.is_provisional {
    <p class="alert warning">
      "Some estimates have yet to be entered, so expect these times to move later."
    </p>
  }
  <StayText stay={notice.stay}/>
  <DayStrip
    dates={notice.dates}
    available={notice.stay.days}
    needed={notice.days_needed}
    missed={notice.days_missed}
  />
  <DayStripKey/>
  <small class="muted">
    "These are Singapore times. They follow the lawyers' estimates, which can change."
  </small>
}
