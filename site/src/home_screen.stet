// The first screen lists someone's hearings, and their own windows if they're a witness.
import editing { Draft }
import icons { Icon }
import router
import ../../share/hearing { Details }
import ../../share/paging { PageNumber }
import ../../share/wording
import ../../src/contacts
import ../../src/hearings { Listing }
import ./details_form { DetailsFields }
import ./layout { FormButtons, FormDialog, Shell }
import ./notice_card { NoticeCard }
import ./sign_in_address { SignInAddress }

view HomeScreen(page: PageNumber = 1) at "/" in Shell {
  live mine = await Server.hearings.mine(page)
  live notices = await Server.contacts.my_notices(page)
  live is_only_witness = @mine.items.is_empty() and not @notices.items.is_empty()
  live title = if @is_only_witness { "When you're needed" } else { "Your hearings" }
  var is_opening = false

  <title>{@title}</title>
  <header>
    <h1>{@title}</h1>
    <button
      class={if @is_only_witness { "ghost" } else { "primary" }}
      on.click={@is_opening = true}
    >
      <Icon name={icons.plus}/>"New hearing"
    </button>
  </header>
  for index, notice in @notices.items key index { <NoticeCard notice={notice}/> }
  if page == 1 and @mine.items.is_empty() and @notices.items.is_empty() {
    <p class="empty">
      "You aren't in any hearings yet. One will appear here as soon as your email address is added to it. If you're a tribunal's secretary, start a new one."
    </p>
  }
  <ul class="cards">
    for listing in @mine.items key listing.summary.id { <HearingCard listing={listing}/> }
  </ul>

  has_more = @mine.has_more or @notices.has_more

  if page > 1 or has_more {
    <nav class="row" aria-label="Pages">
      if page > 1 { <a href="/?page={page - 1}">"Previous page"</a> }
      if has_more { <a href="/?page={page + 1}" class="end">"Next page"</a> }
    </nav>
  }
  if @is_opening { <NewHearing on.close={@is_opening = false}/> }
}

view HearingCard(listing: Listing) {
  summary = listing.summary

  <li class="card stack">
    <h2><a href="/hearings/{summary.id}/timetable">{summary.details.title()}</a></h2>
    <p class="muted">{summary.details.subtitle()}</p>
    if (listing.dates.first(), listing.dates.last()) is (some(first), some(last)) {
      <p>"{wording.day_range(first, last)} {last.year}"</p>
    }
    <div class="row">
      <span class="badge {summary.capacity.name}">{summary.capacity.label}</span>
      if listing.flagged > 0 {
        <span class="badge danger">
          "{listing.flagged.with_noun("witness", "witnesses")} flagged"
        </span>
      }
    </div>
    <p class="origin">"Opened by: "<SignInAddress address={listing.opener}/></p>
  </li>
}

view NewHearing(on.close) {
  var draft = Draft<Details>.blank()

  <FormDialog title="Open a hearing" on.close={on.close()}>
    <form
      edits={edit @draft}
      key={1}
      on.submit={
        id = await Server.hearings.open(form)
        router.push("/hearings/{id}/timetable")
      }
    >
      <p class="muted">"You'll be its secretary. Only the people that you add can see it."</p>
      <DetailsFields details={edit @draft}/>
      <FormButtons accept="Open the hearing" on.cancel={on.close()}/>
    </form>
  </FormDialog>
}
