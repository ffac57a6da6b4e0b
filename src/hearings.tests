import test_tabs { css, open_tab }
import server/scenarios { kill, start }
import ./account { join_by_form, joined, signed_in }
import ./cast { details }
import ./main { play }

with scenarios

test "someone joins and opens a hearing, and a sign-out clears every tab" with test_tabs {
  play(() => {
    tab = open_tab("/")
    join_by_form(tab, "mei")
    expect tab.has_text(css("main"), "You aren't in any hearings yet.")
    tab.click("New hearing")
    tab.type("Claimant", "Meridian")
    tab.type("Respondent", "Halden")
    tab.type("Case number", "ARB 14/27")
    tab.click("Open the hearing")
    tab.visit("/")
    expect tab.texts(css(".cards li > *"))
      == ["Meridian v Halden", "ARB 14/27", "Tribunal secretary"]

    open_tab("/").click("Sign out")
    expect tab.is_visible("Sign in") and not tab.is_visible("Meridian v Halden")
  })
}

test "a hearing is opened once, even if that's sent again after the server is killed" {
  play(() => {
    mei = joined("mei")
    same_call = mei.with_header("idempotency-key", "k1")
    id = same_call.send(Server.hearings.open(details))
    kill()
    start([])
    expect same_call.send(Server.hearings.open(details)) == id
    expect mei.send(Server.hearings.mine()).size == 1
  })
}

test "not even the site's admin can see a hearing that they aren't in" {
  play(() => {
    (id, admin) = (joined("mei").send(Server.hearings.open(details)), signed_in("admin"))
    expect admin.send(Server.hearings.mine()).is_empty()
    expect admin.send(Server.hearings.summary(id)) fails e and e.kind is :not_found
  })
}
