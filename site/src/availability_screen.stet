// Each witness's days, beside the days on which they could be needed. A team edits its own
// witnesses'.
import ../../share/parties { Side }
import ../../share/plan { Plan }
import ../../share/timetable { Appearance }
import ../../src/contacts { Contact }
import ../../src/hearings
import ../../src/plans
import ./contact_form { ContactEditor }
import ./day_strip { DayStrip, DayStripKey }
import ./hearing_header { HearingHeader }
import ./layout { Shell }
import ./stay_form { StayEditor }
import ./witness_parts { Standing, StayText, WitnessName }

view AvailabilityScreen(id: Text) at "/hearings/{id}/availability" in Shell {
  live summary = await Server.hearings.summary(id)
  live saved = await Server.plans.get(id)
  live ours = await Server.contacts.ours(id)
  live appearances = timetable.appearances(@saved)
  live own_side = @summary.capacity.side()

  <HearingHeader summary={@summary} current={:availability}/>
  <header>
    <hgroup>
      <h2>"Availability"</h2>
      <p>"Each side says when its own witnesses can attend."</p>
    </hgroup>
  </header>
  for side in Side.all.sorted_by(it => it != @own_side) {
    called = @appearances.filter(it => it.witness.side == side)
    <div class="stack stays {side.name}">
      <h3 class="side-name">
        if side == @own_side { "Your witnesses" } else { "{side.label}'s witnesses" }
      </h3>
      if called.is_empty() {
        <p class="muted">"The secretary hasn't listed any yet."</p>
      } else {
        <DayStripKey/>
      }
      <ul class="list">
        for appearance in called key appearance.witness.id {
          <StayRow
            id={id}
            saved={@saved}
            appearance={appearance}
            contact={@ours.get(appearance.witness.id)}
          />
        }
      </ul>
    </div>
  }
}

// Only the witness's own team has their `contact`.
view StayRow(id: Text, saved: Plan, appearance: Appearance, contact: Contact?) {
  <li class="stay">
    <div>
      <WitnessName witness={appearance.witness}/>
      <Standing appearance={appearance}/>
    </div>
    <div>
      <DayStrip
        dates={saved.hearing.dates()}
        available={appearance.stay.days}
        needed={appearance.days_needed}
        missed={appearance.days_missed}
      />
      <StayText stay={appearance.stay}/>
      if contact?.address is some(address) { <small>"Shared with {address}"</small> }
    </div>
    if contact is some(own) {
      <OwnButtons id={id} saved={saved} appearance={appearance} contact={own}/>
    }
  </li>
}

view OwnButtons(id: Text, saved: Plan, appearance: Appearance, contact: Contact) {
  live name = appearance.witness.shown_name()
  var is_editing = false
  var is_sharing = false

  <span class="row-buttons">
    <button class="ghost small" aria-label="Share with {@name}" on.click={@is_sharing = true}>
      "Share with witness"
    </button>
    <button class="small" aria-label="Set days for {@name}" on.click={@is_editing = true}>
      "Set days"
    </button>
  </span>
  if @is_editing {
    <StayEditor id={id} saved={saved} appearance={appearance} on.close={@is_editing = false}/>
  }
  if @is_sharing {
    <ContactEditor
      id={id}
      witness={appearance.witness}
      contact={contact}
      on.close={@is_sharing = false}
    />
  }
}
