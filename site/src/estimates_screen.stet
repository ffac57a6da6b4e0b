// Both sides' estimates. A team edits its own column, and sees the windows move as it types.
import editing { Draft }
import extra/data_table
import widgets/toasts
import ../../share/estimate { Estimate, Estimates }
import ../../share/hearing { Witness }
import ../../share/parties { Side }
import ../../share/plan { Plan }
import ../../share/timetable
import ../../share/wording
import ../../src/estimates { SheetLine }
import ../../src/hearings
import ../../src/plans
import ./allowances { AllowanceEditor, AllowanceMeters }
import ./hearing_header { HearingHeader }
import ./layout { Shell }
import ./witness_table { WitnessTable, drawn_column }

view EstimatesScreen(id: Text) at "/hearings/{id}/estimates" in Shell {
  live summary = await Server.hearings.summary(id)
  live saved = await Server.plans.get(id)
  live sheet = await Server.estimates.my_sheet(id)
  var is_allowing = false

  <HearingHeader summary={@summary} current={:estimates}/>
  <header>
    <hgroup>
      <h2>"Estimates"</h2>
      <p>
        "The fewest and the most minutes that each side expects to spend questioning each witness."
      </p>
    </hgroup>
    if @summary.capacity == :secretary {
      <button class="primary" on.click={@is_allowing = true}>"Set allowances"</button>
    }
  </header>
  if @summary.capacity.side() is some(side) and not @sheet.is_empty() {
    <SheetForm id={id} side={side} saved={@saved} sheet={@sheet}/>
  } else {
    <AllowanceMeters plan={@saved}/>
    <EstimatesTable plan={@saved}>
      view entry(side, witness) { <SavedEstimate given={@saved.estimate(side, witness)}/> }
    </EstimatesTable>
  }
  if @is_allowing {
    <AllowanceEditor
      id={id}
      saved={@saved.hearing.allowances}
      sitting_minutes={@saved.hearing.days.sum(day => day.minutes())}
      on.close={@is_allowing = false}
    />
  }
}

view SheetForm(id: Text, side: Side, saved: Plan, sheet: List<SheetLine>) {
  var draft = Draft.of(sheet)
  live preview =
    saved.with_estimates(side, typed_estimates(@draft.filter_map(line => line.value())))
  live is_edited = @draft.value() != sheet

  <form
    class="sheet"
    edits={edit @draft}
    key={id}
    on.submit={
      await Server.estimates.save(id, side, form)
      toasts.show("Your estimates are saved.", kind: :success)
    }
  >
    <AllowanceMeters plan={@preview}/>
    <EstimatesTable plan={@preview}>
      view entry(whose, witness) {
        if whose == side
            and @draft.find_where(line => line.witness_id.value() == witness.id) is some(at) {
          <LineFields name={witness.profile.name} line={edit @draft[at]}/>
        } else {
          <SavedEstimate given={saved.estimate(whose, witness)}/>
        }
      }
    </EstimatesTable>
    <footer>
      <p role="status">
        if @is_edited {
          <strong>"{allowances.time_left(@preview, side)}. "</strong>
          "These windows are a preview, which nobody else sees until you save."
        } else {
          "Enter 0 and 0 for a witness whom you won't question."
        }
      </p>
      if @is_edited {
        <button type="button" on.click={form.reset()}>"Discard"</button>
      }
      <button class="primary">"Save estimates"</button>
    </footer>
  </form>
}

// A line that's half typed is previewed as well as it can be. The server refuses it as it is.
fn typed_estimates(lines: [SheetLine]) -> Estimates {
  var typed = Estimates()
  for line in lines {
    longest = line.longest else line.shortest else continue
    typed[line.witness_id] = Estimate { shortest: min(line.shortest else 0, longest), longest }
  }

  typed
}

view LineFields(name: Str, edit line: Draft<SheetLine>) {
  <span class="minutes">
    <input inputmode="numeric" aria-label="Shortest for {name}" value={edit @line.shortest}/>
    "to"
    <input inputmode="numeric" aria-label="Longest for {name}" value={edit @line.longest}/>
    "min"
  </span>
}

view SavedEstimate(given: Estimate?) {
  if given is some(range) {
    {wording.range(range)}
  } else {
    <span class="muted">"Not entered"</span>
  }
}

view EstimatesTable(plan: Plan, entry: view(Side, Witness)) {
  live columns: List<data_table.Column> =
    Side.all.map(side => drawn_column(side.name, "{side.label}'s estimate"))

  <WitnessTable appearances={timetable.appearances(plan)} columns={@columns} label="Estimates">
    view cell(appearance, field) {
      if Side.from_name(field) is some(side) {
        <span class="estimate">entry(side, appearance.witness)</span>
      }
    }
  </WitnessTable>
}
