// A hearing's sitting days, which its secretary can add, change and remove.
import calls
import icons { Icon }
import widgets/dialog
import ../../share/sitting_days { SittingDay }
import ../../share/wording
import ../../src/days
import ../../src/hearings
import ../../src/plans
import ./day_forms { HoursEditor, NewDaysForm }
import ./hearing_header { HearingHeader }
import ./layout { Shell }

view DaysScreen(id: Text) at "/hearings/{id}/days" in Shell {
  live summary = await Server.hearings.summary(id)
  live saved = await Server.plans.get(id)
  live listed = @saved.hearing.days
  live is_secretary = @summary.capacity == :secretary
  var is_adding = false

  <HearingHeader summary={@summary} current={:days}/>
  <header>
    <hgroup>
      <h2>"Sitting hours"</h2>
      total = wording.duration(@listed.sum(day => day.minutes()))
      <p>"{total} for witnesses, over {@listed.size.with_noun("day", "days")}."</p>
    </hgroup>
    if @is_secretary {
      <button class="primary" on.click={@is_adding = true}>
        <Icon name={icons.plus}/>"Add days"
      </button>
    }
  </header>
  if @listed.is_empty() {
    <p class="empty">"The secretary hasn't set any sitting days yet."</p>
  }
  <ol class="list days">
    for index, day in @listed {
      <li>
        <span class="ordinal">"Day {index + 1}"</span>
        <div>
          <strong>{wording.day_and_year(day.date)}</strong>
          <small>{wording.sessions(day.sessions)}</small>
        </div>
        <span class="number">{wording.duration(day.minutes())}</span>
        if @is_secretary { <DayButtons id={id} day={day}/> }
      </li>
    }
  </ol>
  if @is_adding { <NewDaysForm id={id} on.close={@is_adding = false}/> }
}

view DayButtons(id: Text, day: SittingDay) {
  live decision = calls.deciding_on(day)
  live date = wording.day(day.date)
  var is_editing = false

  <span class="row-buttons">
    <button class="ghost small" aria-label="Edit {@date}" on.click={@is_editing = true}>
      "Edit"
    </button>
    <button
      class="ghost small"
      aria-label="Remove {@date}"
      on.click={
        detail = "Its witnesses will move to later days. A day that has passed can't be put back."
        if await dialog.confirm("Remove {@date}?", detail, accept: "Remove", is_destructive: true) {
          await Server.days.remove(id, @decision.seen)
        }
      }
    >
      "Remove"
    </button>
  </span>
  if @is_editing {
    <HoursEditor id={id} day={day} on.close={@is_editing = false}/>
  }
}
