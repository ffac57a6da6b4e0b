// The secretary's menu for renaming or deleting a hearing.
import calls
import icons { Icon }
import router
import widgets/dialog
import widgets/menus
import ../../share/hearing { Details }
import ../../src/hearings
import ./details_form { DetailsEditor }

pub view HearingMenu(id: Text, details: Details) {
  live decision = calls.deciding_on(details)
  var is_editing = false

  action delete() {
    skip if running

    detail = "Its timetable, both sides' estimates and its record will be gone for everyone. This can't be undone."
    if await dialog.confirm(
      "Delete {details.title()}?",
      detail,
      accept: "Delete",
      is_destructive: true,
    ) {
      await Server.hearings.delete(id, @decision.seen)
      router.push("/")
    }
  }

  <menus.Menu class="ghost icon screen-only" aria-label="Hearing settings">
    view label() { <Icon name={icons.settings}/> }
    <menus.MenuItem on.click={@is_editing = true}>"Edit name and venue"</menus.MenuItem>
    <menus.MenuItem on.click={delete()}>"Delete this hearing"</menus.MenuItem>
  </menus.Menu>
  if @is_editing {
    <DetailsEditor id={id} saved={details} on.close={@is_editing = false}/>
  }
}
