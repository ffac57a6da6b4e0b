// The forms that add sitting days, and change one day's hours.
import editing { Draft }
import icons { Icon }
import time
import ../../share/sitting_days { ClockTime, SessionTimes, Sessions, SittingDay, max_sessions }
import ../../share/wording
import ../../src/days { NewDays }
import ./layout { Field, FormButtons, FormDialog }

const usual_sessions: Sessions = [
  SessionTimes { starts: clock_time(9, 30), ends: clock_time(11, 0) },
  SessionTimes { starts: clock_time(11, 15), ends: clock_time(12, 45) },
  SessionTimes { starts: clock_time(14, 0), ends: clock_time(15, 30) },
  SessionTimes { starts: clock_time(15, 45), ends: clock_time(17, 15) },
]

fn clock_time(hour: time.Hour, minute: time.MinuteOrSecond) -> ClockTime {
  time.TimeOfDay { hour, minute, second: 0, ms: 0 }
}

pub view NewDaysForm(id: Text, on.close) {
  var draft = Draft<NewDays>.blank().preset((edit new) => new.sessions.set(usual_sessions))

  <FormDialog title="New sitting days" on.close={on.close()}>
    <form
      edits={edit @draft}
      key={id}
      on.submit={
        await Server.days.add(id, form)
        on.close()
      }
    >
      <div class="field-row">
        <Field label="First day" type="date" value={edit @draft.first} required/>
        <Field
          label="Last day"
          type="date"
          value={edit @draft.last}
          hint="Leave blank for one day."
        />
      </div>
      <label>
        <input type="checkbox" checked={edit @draft.sits_at_weekends}/>"Sit at weekends"
      </label>
      <SessionFields sessions={edit @draft.sessions}/>
      <FormButtons accept="Add" on.cancel={on.close()}/>
    </form>
  </FormDialog>
}

pub view HoursEditor(id: Text, day: SittingDay, on.close) {
  var draft = Draft.of(day.sessions)

  <FormDialog title="Hours on {wording.day(day.date)}" on.close={on.close()}>
    <form
      edits={edit @draft}
      key={day.date}
      on.submit={
        await Server.days.set_hours(id, day.date, form)
        on.close()
      }
    >
      <SessionFields sessions={edit @draft}/>
      <FormButtons accept="Save" on.cancel={on.close()}/>
    </form>
  </FormDialog>
}

view SessionFields(edit sessions: Draft<Sessions>) {
  <fieldset class="stack sessions">
    <legend>"Sessions"</legend>
    <small class="muted">
      "Leave out breaks, lunch and any time that isn't for questioning witnesses."
    </small>
    for i, _ in @sessions key i {
      <div class="row">
        <input
          type="time"
          aria-label="Session {i + 1} starts"
          value={edit @sessions[i].starts}
          required
        />
        "to"
        <input
          type="time"
          aria-label="Session {i + 1} ends"
          value={edit @sessions[i].ends}
          required
        />
        <button
          type="button"
          class="ghost icon"
          aria-label="Remove session {i + 1}"
          disabled={@sessions.size == 1}
          on.click={_ = @sessions.remove(i)}
        >
          <Icon name={icons.x}/>
        </button>
      </div>
    }
    if @sessions.size < max_sessions {
      <button type="button" class="link" on.click={_ = @sessions.add()}>"Add a session"</button>
    }
  </fieldset>
}
