// The first screen lists someone's hearings, and lets them open another.
import editing { Draft }
import icons { Icon }
import router
import ../../share/hearing { Details }
import ../../src/hearings { Summary }
import ./details_form { DetailsFields }
import ./layout { FormButtons, FormDialog, Shell }

view HomeScreen() at "/" in Shell {
  live mine = await Server.hearings.mine()
  var is_opening = false

  <title>"Your hearings"</title>
  <header>
    <h1>"Your hearings"</h1>
    <button class="primary" on.click={@is_opening = true}>
      <Icon name={icons.plus}/>"New hearing"
    </button>
  </header>
  if @mine.is_empty() {
    <p class="empty">
      "You aren't in any hearings yet. One will appear here as soon as your email address is added to it. If you're a tribunal's secretary, start a new one."
    </p>
  }
  <ul class="cards">
    for summary in @mine { <HearingCard summary={summary}/> }
  </ul>
  if @is_opening { <NewHearing on.close={@is_opening = false}/> }
}

view HearingCard(summary: Summary) {
  <li class="card stack">
    <h2><a href="/hearings/{summary.id}/timetable">{summary.details.title()}</a></h2>
    <p class="muted">{summary.details.subtitle()}</p>
    <span class="badge {summary.capacity.name}">{summary.capacity.label}</span>
  </li>
}

view NewHearing(on.close) {
  var draft = Draft<Details>.blank()

  <FormDialog title="Open a hearing" on.close={on.close()}>
    <form
      edits={edit @draft}
      key={1}
      on.submit={
        id = await Server.hearings.open(form)
        router.push("/hearings/{id}/timetable")
      }
    >
      <p class="muted">"You'll be its secretary. Only the people that you add can see it."</p>
      <DetailsFields details={edit @draft}/>
      <FormButtons accept="Open the hearing" on.cancel={on.close()}/>
    </form>
  </FormDialog>
}
