// A team's form for one of its witnesses' days.
import calls
import editing { Draft }
import time
import ../../share/plan { Plan }
import ../../share/stay { AvailableDays }
import ../../share/timetable { Appearance }
import ../../share/wording
import ../../src/stays
import ./layout { Field, FormButtons, FormDialog }

pub view StayEditor(id: Text, saved: Plan, appearance: Appearance, on.close) {
  var draft = Draft.of(appearance.stay)
  live sitting = saved.hearing.dates()

  // A ticked day that the secretary has since removed still needs its box, so that it can be
  // unticked.
  live offered: List<time.Date> =
    (@sitting + Set.of(appearance.stay.days).keys().filter(day => not @sitting.has(day))).sorted()

  fn tick_every_day() {
    ticked = @draft.days.value() else []
    days = @offered.filter(day => @sitting.has(day) or ticked.has(day))
    @draft.days.set(AvailableDays.of(days) else fail calls.invalid("That's too many days."))
  }

  <FormDialog title="When can {appearance.witness.shown_name()} attend?" on.close={on.close()}>
    <form
      edits={edit @draft}
      key={appearance.witness.id}
      on.submit={
        await Server.stays.save(id, appearance.witness.id, form)
        on.close()
      }
    >
      if not appearance.days_needed.is_empty() {
        <p class="muted">
          "As things stand, they could be needed on {wording.days(appearance.days_needed)}."
        </p>
      }
      if @offered.is_empty() {
        <p class="empty">"The secretary hasn't set any sitting days yet."</p>
      }
      <fieldset class="day-choices">
        <legend>"Available days"</legend>
        for date in @offered key date {
          <label>
            <input type="checkbox" value={date} checked={edit @draft.days}/>
            {wording.day(date)}
            if not @sitting.has(date) { " (not sitting)" }
          </label>
        }
      </fieldset>
      <button type="button" class="link" on.click={tick_every_day()}>"Tick every day"</button>
      <Field
        label="Has to leave by"
        type="time"
        value={edit @draft.leaves_at}
        hint="On their last day, in Singapore time. Leave it blank if they can stay all day."
      />
      <Field
        label="Note"
        value={edit @draft.note}
        hint="Such as their flight. The tribunal, the other side and the witness can read this, and it stays in the record."
      />
      <FormButtons accept="Save" on.cancel={on.close()}/>
    </form>
  </FormDialog>
}
