// A hearing's main screen, which has every witness's window and whatever needs attention.
import icons { Icon }
import router
import widgets/tabs
import ../../share/calendar { Calendar }
import ../../share/hearing { Witness }
import ../../share/plan { Plan }
import ../../share/timekeeping
import ../../share/timetable { Appearance }
import ../../share/wording
import ../../src/hearings
import ../../src/plans
import ./answer_form { AnswerEditor }
import ./chart { Chart }
import ./flag_list { FlagList }
import ./hearing_header { HearingHeader }
import ./layout { Shell }
import ./spreadsheet
import ./time_used { TimeUsed, WitnessMinutes }
import ./timing_form { Purpose, TimingEditor }
import ./to_do { ToDoList }
import ./witness_table { WitnessTable }

table Display | label: Str {
  chart       | "Chart"
  list        | "Table"
}

view HearingWithNoSection(id: Text) at "/hearings/{id}" in Shell {
  task open_timetable { router.replace("/hearings/{id}/timetable") }

  <title>"Timetable"</title>
}

view TimetableScreen(
  id: Text,
  edit display: Display = :chart,
) at "/hearings/{id}/timetable" in Shell {
  live summary = await Server.hearings.summary(id)
  live saved = await Server.plans.get(id)
  live appearances = timetable.appearances(@saved)

  // The form stays with its witness, even if the order changes while it's open.
  var timed: (Text, Purpose)? = none

  // This is a copy, so that an answer is sent with the recorded time that its form opened with.
  var asked_about: Witness? = none

  <HearingHeader summary={@summary} current={:timetable}/>
  if not @appearances.is_empty() { <Totals plan={@saved} appearances={@appearances}/> }
  <TimeUsed
    summary={@summary}
    plan={@saved}
    on.record={@timed = (value, :record)}
    on.answer={@asked_about = value}
  />
  <ToDoList summary={@summary} plan={@saved} on.answer={@asked_about = value}/>
  <FlagList summary={@summary} plan={@saved} appearances={@appearances}/>
  <header>
    <hgroup>
      <h2>"Windows"</h2>
      <p>"The earliest and latest that each witness could be called, in Singapore time."</p>
      <p>"Last changed {wording.moment(@summary.changed_at)}."</p>
    </hgroup>
    <tabs.Tabs
      id="display"
      class="screen-only"
      aria-label="Display"
      items={Display.all}
      selected={@display}
      on.select={@display = value}
    >
      view label(choice) { {choice.label} }
    </tabs.Tabs>
    <button class="ghost screen-only" on.click={Window.print()}>
      <Icon name={icons.printer}/>"Print"
    </button>
    <button class="ghost screen-only" on.click={spreadsheet.download(@saved)}>
      <Icon name={icons.download}/>"Download"
    </button>
  </header>
  <tabs.Panel id="display">
    if @appearances.is_empty() or @saved.hearing.days.is_empty() {
      <p class="empty">"The windows will appear here once there are sitting days and witnesses."</p>
    } else if @display is :chart {
      <Chart plan={@saved} appearances={@appearances}/>
    } else {
      <WitnessTable
        plan={@saved}
        topics={[:length, :earliest, :latest, :released, :status]}
        label="Windows"
      />
    }
  </tabs.Panel>
  <WitnessMinutes summary={@summary} plan={@saved} on.correct={@timed = (value, :correct)}/>
  if @timed is some((witness_id, purpose))
      and @appearances.first_where(it => it.witness.id == witness_id) is some(appearance) {
    <TimingEditor
      id={id}
      listed={@saved.hearing}
      appearance={appearance}
      purpose={purpose}
      on.close={@timed = none}
    />
  }
  if @asked_about is some(witness) and @summary.capacity.side() is some(side) {
    <AnswerEditor
      id={id}
      side={side}
      witness={witness}
      estimated={@saved.estimate(side, witness)}
      on.close={@asked_about = none}
    />
  }
}

view Totals(plan: Plan, appearances: List<Appearance>) {
  live calendar = Calendar(plan.hearing.days)
  live sitting = @calendar.minutes
  live sat = timekeeping.elapsed(@calendar, plan.hearing.witnesses)
  live shortest = @sat + plan.hearing.witnesses.sum(witness => plan.shortest(witness))
  live longest = @sat + plan.hearing.witnesses.sum(witness => plan.longest(witness))
  live released = appearances.count(it => it.status() is :released)
  live flagged = appearances.count(it => it.status() is :flagged(_))

  <dl class="stats">
    <div>
      <dt>"Sitting time"</dt>
      <dd>{wording.duration(@sitting)}</dd>
      <dd>"over {plan.hearing.days.size.with_noun("day", "days")}"</dd>
      if plan.hearing.has_recorded_time() { <dd>"{wording.duration(@sat)} sat so far"</dd> }
    </div>
    <div>
      <dt>"At the shortest estimates"</dt>
      <dd>{wording.duration(@shortest)}</dd>
      <Margin minutes={@sitting - @shortest}/>
    </div>
    <div>
      <dt>"At the longest estimates"</dt>
      <dd>{wording.duration(@longest)}</dd>
      <Margin minutes={@sitting - @longest}/>
    </div>
    <div>
      <dt>"Witnesses clear"</dt>
      <dd>"{appearances.count(it => it.status() is :clear)} of {appearances.size - @released}"</dd>
      <dd class.danger={@flagged > 0}>"{@flagged} flagged"</dd>
      if plan.hearing.part_heard() is not none { <dd>"1 part-heard"</dd> }
      if @released > 0 { <dd>"{@released} more released"</dd> }
    </div>
  </dl>
}

view Margin(minutes: Int) {
  if minutes < 0 {
    <dd class="danger">"{wording.duration(-minutes)} too long"</dd>
  } else {
    <dd>"{wording.duration(minutes)} to spare"</dd>
  }
}
