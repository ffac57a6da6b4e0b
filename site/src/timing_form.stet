// The secretary's form for recording a witness's time, or correcting it.
import editing { Draft }
import ../../share/calendar { Calendar, LocalTime }
import ../../share/hearing { Hearing }
import ../../share/sitting_days { minute_of_day }
import ../../share/timekeeping
import ../../share/timetable { Appearance }
import ../../share/timing { Outcome, Timing }
import ../../share/wording
import ../../src/timings
import ./layout { Field, FormButtons, FormDialog }

// Which button opened the form.
pub type Purpose = record | correct

// What the form opens with, where that isn't what's recorded.
fn begin(edit new: Draft<Timing?>, appearance: Appearance, purpose: Purpose) {
  match (appearance.witness.stage(), purpose) {
    // A first time starts as a release.
    (:unheard, _) => {
      new.outcome.set(:released)
      set_due_day(edit new, appearance)
    }
    // Carrying on keeps the outcome and the minutes so far.
    (:part_heard(_), :record) => {
      editing.enter(edit new.clock, "")
      set_due_day(edit new, appearance)
    }
    // A correction starts from just what's recorded.
    (:part_heard(_), :correct) | (:released(_), _) => {}
  }
}

// That's the day on which they're due or resume, unless no sitting is left.
fn set_due_day(edit new: Draft<Timing?>, appearance: Appearance) {
  if appearance.earliest is some(due) { new.date.set(due.date) }
}

pub view TimingEditor(
  id: Text,
  listed: Hearing,
  appearance: Appearance,
  purpose: Purpose,
  on.close,
) {
  var draft =
    Draft.of(appearance.witness.timing).preset((edit new) => begin(edit new, appearance, purpose))

  <FormDialog title="{listed.name_of(appearance.witness)}'s time" on.close={on.close()}>
    <form
      edits={edit @draft}
      key={"{purpose.name} {appearance.witness.id}"}
      on.submit={
        await Server.timings.save(id, appearance.witness.id, form)
        on.close()
      }
    >
      <fieldset class="row">
        <legend>"At this time, they were"</legend>
        for outcome in Outcome.all {
          <label>
            <input type="radio" value={outcome.name} checked={edit @draft.outcome}/>{outcome.label}
          </label>
        }
      </fieldset>
      <div class="field-row">
        <div class="field">
          <label>
            "Day"
            <select value={edit @draft.date} required>
              <option value="">"Choose a day"</option>
              for date in listed.dates() key date {
                <option value={date}>{wording.day(date)}</option>
              }
            </select>
          </label>
        </div>
        <Field label="Time" type="time" value={edit @draft.clock} hint="In Singapore." required/>
      </div>
      <fieldset>
        <legend>"Minutes used on this witness in all"</legend>
        <div class="field-row">
          <Field
            label="By the claimant"
            inputmode="numeric"
            value={edit @draft.used.claimant}
            required
          />
          <Field
            label="By the respondent"
            inputmode="numeric"
            value={edit @draft.used.respondent}
            required
          />
        </div>
      </fieldset>
      <div role="status" class="stack">
        if purpose is :record
            and appearance.witness.timing is some(recorded)
            and @draft.date.value() is some(date)
            and @draft.clock.value() is some(clock)
            and (LocalTime { date, minute: minute_of_day(clock) }) < recorded.at() {
          <p class="alert warning">
            "This is before the recorded time, {wording.day_and_time(recorded.at())}. Saving will correct that."
          </p>
        }
        <TribunalShare listed={listed} position={appearance.number - 1} typed={@draft.value()}/>
      </div>
      <FormButtons accept="Save" on.cancel={on.close()}/>
    </form>
  </FormDialog>
}

view TribunalShare(listed: Hearing, position: Size, typed: Timing?) {
  live preview = {
    var changed = listed
    changed.witnesses[position].timing = typed
    changed
  }

  if timekeeping.stretch(Calendar(listed.days), @preview.witnesses, position) is some(past) {
    if timekeeping.objection(@preview) is some(reason) {
      <p class="alert warning">{reason}</p>
    } else {
      <p class="alert">
        "That leaves the tribunal {past.tribunal} min of the {past.to - past.from} min sat."
      </p>
    }
  } else {
    <p class="alert">"The tribunal's share will show here."</p>
  }
}
