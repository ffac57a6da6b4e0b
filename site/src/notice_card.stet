// What a witness sees of their own appearance.
import ../../src/contacts { Notice }
import ./day_strip { DayStrip, DayStripKey }
import ./witness_parts { CallTime, StatusBadge, StayText }

pub view NoticeCard(notice: Notice) {
  live appearance = notice.appearance

  <article class="card stack witness-notice">
    <div class="row">
      <hgroup>
        <h2>"{@appearance.witness.profile.name}, for the {@appearance.witness.side.name}"</h2>
        <p>{notice.details.title()}</p>
        <p>{notice.details.subtitle()}</p>
      </hgroup>
      <span class="end"><StatusBadge status={@appearance.status()}/></span>
    </div>
    <dl class="stats">
      <div><dt>"Be ready from"</dt><dd><CallTime at={@appearance.earliest}/></dd></div>
      <div><dt>"Called at the latest"</dt><dd><CallTime at={@appearance.latest}/></dd></div>
      <div><dt>"Released by"</dt><dd><CallTime at={@appearance.released_by}/></dd></div>
    </dl>
    if not @appearance.flags.is_empty() {
      <p class="alert danger">
        "Your evidence may not fit the time available. Speak to your lawyers before you travel."
      </p>
    }
    if @appearance.is_provisional {
      <p class="alert warning">
        "Some estimates have yet to be entered, so expect these times to move later."
      </p>
    }
    <StayText stay={@appearance.stay}/>
    <DayStrip dates={notice.dates} appearance={@appearance}/>
    <DayStripKey/>
    <small class="muted">
      "These are Singapore times. They follow the lawyers' estimates, which can change."
    </small>
  </article>
}
