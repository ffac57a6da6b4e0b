// Who takes part in a hearing. The secretary adds and removes people here.
import avatar { Avatar }
import calls
import icons { Icon }
import router
import widgets/dialog
import ../../share/direction { isolated, without_controls }
import ../../share/parties { Capacity }
import ../../src/hearings
import ../../src/participants { Participant }
import ./hearing_header { HearingHeader }
import ./layout { Field, FormButtons, FormDialog, Shell }

view ParticipantsScreen(id: Text) at "/hearings/{id}/participants" in Shell {
  live summary = await Server.hearings.summary(id)
  live everyone = await Server.participants.list(id)
  live is_secretary = @summary.capacity == :secretary
  var is_adding = false

  <HearingHeader summary={@summary} current={:participants}/>
  <header>
    <hgroup>
      <h2>"Participants"</h2>
      <p>"These people can see the whole hearing, including both sides' estimates."</p>
    </hgroup>
    if @is_secretary {
      <button class="primary" on.click={@is_adding = true}>
        <Icon name={icons.plus}/>"Add a person"
      </button>
    }
  </header>
  if @is_secretary and @everyone.count(person => person.capacity == :secretary) == 1 {
    <p class="alert warning">
      "You're this hearing's only secretary, so add a second. If your account is lost or disabled, nobody can take over, not even the site's staff, and the witness order, sitting hours, allowances and participants can't be changed."
    </p>
  }
  <div class="pairs">
    for capacity in Capacity.all {
      seated = @everyone.filter(person => person.capacity == capacity)
      <div class="card stack {capacity.name}">
        <h3 class="side-name">{capacity.label}</h3>
        if seated.is_empty() { <p class="muted">"Nobody yet."</p> }
        <ul class="list">
          for person in seated {
            is_me = person.address == @summary.address
            <li>
              <Avatar name={without_controls(person.name)}/>
              <div>{isolated(person.name)}<small>{isolated(person.address)}</small></div>
              if @is_secretary and not is_me { <RemoveButton id={id} person={person}/> }
              if is_me and not @is_secretary { <LeaveButton id={id} person={person}/> }
            </li>
          }
        </ul>
      </div>
    }
  </div>
  if @is_adding { <NewParticipant id={id} on.close={@is_adding = false}/> }
}

view RemoveButton(id: Text, person: Participant) {
  live decision = calls.deciding_on(person)

  <button
    class="ghost small"
    aria-label="Remove {isolated(person.name)}"
    on.click={
      detail = "They'll no longer see this hearing, apart from any witness's window that a team has shared with them. What they've entered will stay."
      if await dialog.confirm(
        "Remove {isolated(person.name)}?",
        detail,
        accept: "Remove",
        is_destructive: true,
      ) {
        await Server.participants.remove(id, @decision.seen)
      }
    }
  >
    "Remove"
  </button>
}

view LeaveButton(id: Text, person: Participant) {
  live decision = calls.deciding_on(person)

  <button
    class="ghost small"
    on.click={
      detail = "Only the secretary can let you back in."
      if await dialog.confirm(
        "Leave this hearing?",
        detail,
        accept: "Leave it",
        is_destructive: true,
      ) {
        await Server.participants.remove(id, @decision.seen)
        router.push("/")
      }
    }
  >
    "Leave"
  </button>
}

view NewParticipant(id: Text, on.close) {
  <FormDialog title="New participant" on.close={on.close()}>
    <form
      on.submit={
        await Server.participants.add(id, form)
        on.close()
      }
    >
      <p class="muted">
        "Send them this site's address yourself. They'll find the hearing when they sign in or create an account with the email below."
      </p>
      <Field label="Name" name="name" required autocomplete="off"/>
      <Field label="Email" name="address" type="email" required autocomplete="off"/>
      <label>
        "Role"
        <select name="capacity" required>
          <option value="">"Choose one"</option>
          for capacity in Capacity.all { <option value={capacity.name}>{capacity.label}</option> }
        </select>
      </label>
      <FormButtons accept="Add" on.cancel={on.close()}/>
    </form>
  </FormDialog>
}
