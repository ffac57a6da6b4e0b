// Both sides' estimates. A team edits its own column, and sees the windows move as it types.
import editing { Draft }
import extra/data_table
import widgets/toasts
import ../../share/estimate { Estimate, Estimates }
import ../../share/parties { Side }
import ../../share/plan { Plan }
import ../../share/timetable
import ../../src/estimates { SheetLine }
import ../../src/hearings
import ../../src/plans
import ./allowances { AllowanceEditor, AllowanceMeters }
import ./hearing_header { HearingHeader }
import ./layout { Shell }
import ./witness_table { Topic, WitnessCell, WitnessTable, columns, one_page, rows }

const topics: List<Topic> = [:claimant, :respondent, :earliest, :latest, :status]

view EstimatesScreen(id: Text) at "/hearings/{id}/estimates" in Shell {
  live summary = await Server.hearings.summary(id)
  live saved = await Server.plans.get(id)
  live sheet = await Server.estimates.my_sheet(id)
  var is_allowing = false

  <HearingHeader summary={@summary} current={:estimates}/>
  <header>
    <hgroup>
      <h2>"Estimates"</h2>
      <p>
        "The fewest and the most minutes that each side expects to spend questioning each witness."
      </p>
    </hgroup>
    if @summary.capacity == :secretary {
      <button class="primary" on.click={@is_allowing = true}>"Set allowances"</button>
    }
  </header>
  if @summary.capacity.side() is some(side) and not @sheet.is_empty() {
    <SheetForm id={id} side={side} saved={@saved} sheet={@sheet}/>
  } else {
    <AllowanceMeters plan={@saved}/>
    <WitnessTable plan={@saved} topics={topics} label="Estimates"/>
  }
  if @is_allowing {
    <AllowanceEditor
      id={id}
      saved={@saved.hearing.allowances}
      sitting_minutes={@saved.hearing.days.sum(day => day.minutes())}
      on.close={@is_allowing = false}
    />
  }
}

view SheetForm(id: Text, side: Side, saved: Plan, sheet: List<SheetLine>) {
  var draft = Draft.of(sheet)
  live preview =
    saved.with_estimates(side, typed_estimates(@draft.filter_map(line => line.value())))
  live appearances = timetable.appearances(@preview)
  live table = data_table.table(rows(saved), row => row.id, columns(topics), one_page)
  live is_edited = @draft.value() != sheet
  live released = saved.hearing.witnesses.filter(it => it.is_released()).map(it => it.id)
  live locked = sheet.filter(line => @released.has(line.witness_id))

  // A released witness's line has no fields, so what was typed there could never be cleared.
  task restore_locked_lines {
    restart on @locked

    for line in @locked {
      at = @draft.find_where(it => it.witness_id.value() == line.witness_id) else continue
      if @draft[at].value() != line { @draft[at].set(line) }
    }
  }

  <form
    class="sheet"
    edits={edit @draft}
    key={id}
    on.submit={
      await Server.estimates.save(id, side, form)
      toasts.show("Your estimates are saved.", kind: :success)
    }
  >
    <AllowanceMeters plan={@preview}/>
    <data_table.Table table={@table} label="Estimates">
      view cell(row, field) {
        appearance = @appearances.first_where(it => it.witness.id == row.id) else return
        if field == side.name and not @released.has(row.id) {
          at = @draft.find_where(line => line.witness_id.value() == row.id) else return
          <LineFields name={row.name} line={edit @draft[at]}/>

          // The fields would crowd the other columns on paper, and cut off a long figure.
          <span class="print-only">
            <WitnessCell plan={@preview} appearance={appearance} field={field}/>
          </span>
        } else {
          <WitnessCell plan={saved} appearance={appearance} field={field}/>
        }
      }
    </data_table.Table>
    <footer>
      <p role="status">
        if @is_edited {
          <strong>"{allowances.balance(@preview, side)}. "</strong>
          "These windows are a preview, which nobody else sees until you save."
        } else {
          "Enter 0 and 0 for a witness whom you won't question."
          if saved.hearing.part_heard() is not none {
            " An estimate for a part-heard witness includes the time that you've already used."
          }
        }
      </p>
      if @is_edited {
        <button type="button" on.click={form.reset()}>"Discard"</button>
      }
      <button class="primary">"Save estimates"</button>
    </footer>
  </form>
}

// A line that's half typed is previewed as well as it can be. The server refuses it as it is.
fn typed_estimates(lines: [SheetLine]) -> Estimates {
  var typed = Estimates()
  for line in lines {
    longest = line.longest else line.shortest else continue
    typed[line.witness_id] = Estimate { shortest: min(line.shortest else 0, longest), longest }
  }

  typed
}

view LineFields(name: Str, edit line: Draft<SheetLine>) {
  <span class="minutes screen-only">
    <input inputmode="numeric" aria-label="Shortest for {name}" value={edit @line.shortest}/>
    "to"
    <input inputmode="numeric" aria-label="Longest for {name}" value={edit @line.longest}/>
    "min"
  </span>
}
