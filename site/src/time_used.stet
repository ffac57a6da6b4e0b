// Whose time the hearing has taken so far, in all and on each witness.
import calls
import icons { Icon }
import extra/data_table
import widgets/dialog
import ../../share/calendar { Calendar }
import ../../share/hearing { Witness }
import ../../share/parties { Side }
import ../../share/plan { Plan }
import ../../share/timekeeping
import ../../share/wording
import ../../src/hearings { Summary }
import ../../src/timings
import ./allowances { AllowanceMeters }
import ./witness_parts { NumberedWitness }
import ./witness_table { one_page, rows }

// `on.record` is given the id of the witness whose time the secretary wants to enter, and
// `on.answer` the witness for whom a team wants to say how much longer it needs.
pub view TimeUsed(summary: Summary, plan: Plan, on.record: Text, on.answer: Witness) {
  order = plan.hearing.witnesses
  last = hearing.last_timing(order)
  may_record = summary.capacity == :secretary and not plan.hearing.days.is_empty()
  next = if may_record { order.first_where(it => not it.is_released()) } else { none }

  if last is none and next is none { return }
  <header class.screen-only={last is none}>
    <hgroup>
      <h2>"Time used"</h2>
      if last is some(newest) {
        <p>"Recorded up to {wording.day_and_time(newest.at())}."</p>
      } else {
        <p>"Record each witness's time as the hearing runs, and the windows follow."</p>
      }
    </hgroup>
    if next is some(witness) {
      <button class="primary screen-only record-time" on.click={on.record(witness.id)}>
        <Icon name={icons.timer}/>"Record time for {plan.hearing.name_of(witness)}"
      </button>
    }
    if summary.capacity.side() is not none and plan.hearing.part_heard() is some(witness) {
      <button class="primary screen-only" on.click={on.answer(witness)}>
        <Icon name={icons.timer}/>"How much longer?"
      </button>
    }
  </header>
  if last is none { return }
  for side in Side.all {
    over = plan.budget(side).over_by()
    if over > 0 {
      <p class="alert danger">
        "The {side.name} is {wording.duration(over)} over its allowance, with the time that it has used and planned. The windows use its estimates as they stand."
      </p>
    }
  }
  <AllowanceMeters plan={plan}/>

  tribunal = timekeeping.tribunal_total(Calendar(plan.hearing.days), order)

  <p>
    "The tribunal has used "<strong>{wording.duration(tribunal)}</strong>"."
  </p>
}

table Figure | heading: Str {
  outcome    | "Recorded as"
  claimant   | "Claimant"
  respondent | "Respondent"
  tribunal   | "Tribunal"
}

pub view WitnessMinutes(summary: Summary, plan: Plan, on.correct: Text) {
  live order = plan.hearing.witnesses
  live calendar = Calendar(plan.hearing.days)

  // Nobody has recorded time unless everyone before them is released, so those who do come first.
  live heard = rows(plan)[..@order.count(it => it.has_recorded_time())].list()
  live columns = witness_table.columns([])
    + Figure.all.map(
      it => data_table.column(it.name, it.heading, numeric: it != :outcome, has_data: false)
    )
    + if summary.capacity == :secretary {
      [data_table.actions_column("Changes", width: 180)]
    } else {
      []
    }

  live table = data_table.table(@heard, row => row.id, @columns, one_page)

  if @heard.is_empty() { return }
  <hgroup>
    <h2>"Time on each witness"</h2>
    <p>
      "The tribunal's time is whatever neither side used: openings, its own questions and delays."
    </p>
  </hgroup>
  <data_table.Table table={@table} label="Time on each witness" class="witness-minutes">
    view cell(row, field) {
      position = @order.find_where(it => it.id == row.id) else return
      witness = @order[position]
      own = witness.timing else return
      past = timekeeping.stretch(@calendar, @order, position) else return
      match Figure.from_name(field) {
        some(:outcome) => "{own.outcome.label} at {wording.day_and_time(own.at())}"
        some(:claimant) => "{own.used.claimant} min"
        some(:respondent) => "{own.used.respondent} min"
        some(:tribunal) => "{past.tribunal} min"
        none if field == "name" => <NumberedWitness number={position + 1} witness={witness}/>
        none => <TimingButtons
          id={summary.id}
          witness={witness}
          name={row.name}
          is_last={position == @heard.size - 1}
          on.correct={on.correct(witness.id)}
        />
      }
    }
  </data_table.Table>
}

view TimingButtons(id: Text, witness: Witness, name: Str, is_last: Bool, on.correct) {
  live decision = calls.deciding_on(witness)

  <span class="row-buttons screen-only">
    <button class="ghost small" aria-label="Correct {name}'s time" on.click={on.correct()}>
      "Correct"
    </button>
    if is_last {
      <button
        class="ghost small"
        aria-label="Take back {name}'s time"
        on.click={
          detail = "They'll have no recorded time, and their estimates will count in full again."
          if await dialog.confirm(
            "Take back {name}'s time?",
            detail,
            accept: "Take back",
            is_destructive: true,
          ) {
            await Server.timings.take_back(id, @decision.seen)
          }
        }
      >
        "Take back"
      </button>
    }
  </span>
}
