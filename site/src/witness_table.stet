// A table with a row for each witness. There's no sorting, since the order is the timetable's.
import fields
import extra/data_table { Column, Query }
import ../../share/estimate { Estimate }
import ../../share/hearing { Witness, max_witnesses }
import ../../share/plan { Plan }
import ../../share/timetable { Appearance }
import ../../share/wording
import ./witness_parts { CallTime, NumberedWitness, Standing }

// The columns that can follow the witness's name.
pub table Topic | heading: Str {
  claimant      | "Claimant's estimate"
  respondent    | "Respondent's estimate"
  length        | "Questioning"
  earliest      | "Earliest call"
  latest        | "Latest call"
  released      | "Released by"
  status        | "Status"
}

pub data WitnessRow { id: Text, name: Text }

pub WitnessRow is fields.Fields

pub const one_page = Query { page_size: max_witnesses }

pub fn rows(plan: Plan) -> List<WitnessRow> {
  plan.hearing.witnesses.map(it => WitnessRow { id: it.id, name: plan.hearing.name_of(it) })
}

pub fn columns(topics: [Topic]) -> List<Column> {
  [data_table.column("name", "Witness", sortable: false, cell_class: "wrap")]
    + topics.map(topic => data_table.column(topic.name, topic.heading, has_data: false))
}

pub view WitnessTable(plan: Plan, topics: List<Topic>, label: Str) {
  live appearances = timetable.appearances(plan)
  live table = data_table.table(rows(plan), row => row.id, columns(topics), one_page)

  <data_table.Table
    table={@table}
    label={label}
    empty="The secretary hasn't listed any witnesses yet."
  >
    view cell(row, field) {
      appearance = @appearances.first_where(it => it.witness.id == row.id) else return
      <WitnessCell plan={plan} appearance={appearance} field={field}/>
    }
  </data_table.Table>
}

pub view WitnessCell(plan: Plan, appearance: Appearance, field: Str) {
  (witness, status) = (appearance.witness, appearance.status())

  match Topic.from_name(field) {
    none => <NumberedWitness number={appearance.number} witness={witness}/>
    some(:claimant) => <EstimateText given={plan.estimate(:claimant, witness)}/>
    some(:respondent) => <EstimateText given={plan.estimate(:respondent, witness)}/>
    some(:length) => <span class="length">{length_text(plan, witness)}</span>
    some(:earliest) => <CallTime at={appearance.earliest} status={status} class="earliest"/>
    some(:latest) => <CallTime at={appearance.latest} status={status} class="latest"/>
    some(:released) => <CallTime at={appearance.released_by} status={status} class="released"/>
    some(:status) => <Standing appearance={appearance}/>
  }
}

fn length_text(plan: Plan, witness: Witness) -> Text {
  to_come: Text =
    "{wording.duration(plan.shortest(witness))} to {wording.duration(plan.longest(witness))}"
  match witness.stage() {
    :unheard => to_come
    :part_heard(_) => "{to_come} more"
    :released(recorded) => "Took {wording.duration(recorded.both_sides())}"
  }
}

view EstimateText(given: Estimate?) {
  if given is some(range) {
    <span class="estimate">{wording.range(range)}</span>
  } else {
    <span class="muted">"Not entered"</span>
  }
}
