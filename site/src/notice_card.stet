// What a witness sees of their own appearance.
import ../../share/notice { Notice }
import ./day_strip { DayStrip, DayStripKey }
import ./sign_in_address { SignInAddress }
import ./witness_parts { CallTime, StatusBadge, StayText }

pub view NoticeCard(notice: Notice) {
  <article class="card stack witness-notice">
    <p class="origin">"Sender: "<SignInAddress address={notice.sender}/></p>
    <div class="row">
      <hgroup>
        <h2>"{notice.name}, for the {notice.side.name}"</h2>
        <p>{notice.title}</p>
        <p>{notice.venue}</p>
      </hgroup>
      <span class="end"><StatusBadge status={notice.status}/></span>
    </div>
    <dl class="stats">
      <div>
        <dt>"Be ready from"</dt><dd><CallTime at={notice.earliest} status={notice.status}/></dd>
      </div>
      <div>
        <dt>"Called at the latest"</dt>
        <dd><CallTime at={notice.latest} status={notice.status}/></dd>
      </div>
      <div>
        <dt>"Released by"</dt><dd><CallTime at={notice.released_by} status={notice.status}/></dd>
      </div>
    </dl>
    if notice.status is :flagged(_) {
      <p class="alert danger">
        "Your evidence may not fit the time available. Speak to your lawyers before you travel."
      </p>
    }
    if notice.is_provisional {
      <p class="alert warning">
        "Some estimates have yet to be entered, so expect these times to move later."
      </p>
    }
    <StayText stay={notice.stay}/>
    <DayStrip
      dates={notice.dates}
      available={notice.stay.days}
      needed={notice.days_needed}
      missed={notice.days_missed}
    />
    <DayStripKey/>
    <small class="muted">
      "These are Singapore times. They follow the lawyers' estimates, which can change."
    </small>
  </article>
}
