import test_tabs { css, open_tab }
import server/scenarios { kill, start, wait }
import ./account { join_by_form, joined, sign_in_by_form, signed_in }
import ./cast { Cast, details, empty_hearing, estimated_hearing }
import ./contacts
import ./main { play }

with scenarios

test "someone joins and opens a hearing, and a sign-out clears every tab" with test_tabs {
  play(() => {
    tab = open_tab("/")
    join_by_form(tab, "mei")
    expect tab.has_text(css("main"), "You aren't in any hearings yet.")
    tab.click("New hearing")
    tab.type("Claimant", "Meridian")
    tab.type("Respondent", "Halden")
    tab.type("Case number", "ARB 14/27")
    tab.click("Open the hearing")
    tab.visit("/")
    expect tab.texts(css(".cards li > *"))
      == ["Meridian v Halden", "ARB 14/27", "Tribunal secretary", "Opened by: mei@example.com"]

    open_tab("/").click("Sign out")
    expect tab.is_visible("Sign in") and not tab.is_visible("Meridian v Halden")
  })
}

test "a hearing is opened once, even if that's sent again after the server is killed" {
  play(() => {
    mei = joined("mei")
    same_call = mei.with_header("idempotency-key", "k1")
    id = same_call.send(Server.hearings.open(details))
    kill()
    start([])
    expect same_call.send(Server.hearings.open(details)) == id
    expect mei.send(Server.hearings.mine(1)).items.size == 1
  })
}

test "not even the site's admin can see a hearing that they aren't in" {
  play(() => {
    (id, admin) = (joined("mei").send(Server.hearings.open(details)), signed_in("admin"))
    expect admin.send(Server.hearings.mine(1)).items.is_empty()
    expect admin.send(Server.hearings.summary(id)) fails e and e.kind is :not_found
  })
}

test "the secretary renames a hearing, and deletes it without touching their other one"
    with test_tabs {
  play(() => {
    (case, cho) = (estimated_hearing(), joined("cho"))
    case.make_available("Cho", [8])
    _ = case.ravi.send(case.sharing("Cho", "cho"))
    other_id = case.mei.send(Server.hearings.open(details))

    tab = case.open(case.mei, "timetable")
    tab.click("Hearing settings")
    tab.click("Edit name and venue")
    tab.type("Respondent", "Halden AS")
    tab.click("Save")
    expect tab.texts(css("h1")) == ["Meridian v Halden AS"]

    tab.click("Hearing settings")
    tab.click("Delete this hearing")
    tab.click("Delete")
    expect tab.texts(css(".cards h2")) == ["Meridian v Halden"]
    expect case.ravi.send(Server.hearings.mine(1)).items.is_empty()
    expect cho.send(Server.contacts.my_notices(1)).items.is_empty()
    expect case.mei.send(Server.record.newest(other_id, none)).lines.size == 1
  })
}

test "a team can't rename or delete a hearing" with test_tabs {
  play(() => {
    case = empty_hearing()
    expect not case.open(case.ravi, "timetable").is_visible("Hearing settings")
    expect case.ravi.send(case.setting_details(Details { ..details, venue: "Oslo" })) fails e
      and e.kind is :forbidden
    expect case.ravi.send(Server.hearings.delete(case.id, Seen.of(details))) fails e
      and e.kind is :forbidden
  })
}

test "a hearing is listed with its dates and flags, and says when it last changed" with test_tabs {
  play(() => {
    case = estimated_hearing()
    case.make_available("Ana", [8])
    wait(2h)
    case.make_available("Cho", [8])
    wait(1h)
    tab = case.ravi.open_tab("/")
    expect tab.is_visible("Mon 8 Mar to Tue 9 Mar 2027") and tab.is_visible("1 witness flagged")
    tab.click("Meridian v Halden")
    expect tab.is_visible("Last changed Mon 1 Mar 2027, 19:00.")
  })
}

test "a hearing's address with no section opens its timetable" with test_tabs {
  play(() => {
    case = estimated_hearing()
    tab = case.ravi.open_tab("/hearings/{case.id}")
    expect tab.title() == "Timetable · Meridian v Halden"
    expect tab.address() == "/hearings/{case.id}/timetable"
  })
}

test "whoever follows a hearing's short address sees what the timetable's would show them"
    with test_tabs {
  set_time_limit(2m)
  (name, ending) = (each("mei", "ravi", "stranger", "visitor"), each("", "/"))
  play(() => {
    case = estimated_hearing()
    tab = match name {
      "mei" | "ravi" => signed_in(name).open_tab("/")
      "stranger" => joined(name).open_tab("/")
      else => open_tab("/")
    }

    tab.visit("/hearings/{case.id}/timetable")
    expected = tab.screen()
    tab.visit("/")
    tab.visit("/hearings/{case.id}{ending}")

    // A screen's first line is its address, which for a visitor only changes once they sign in.
    expect tab.screen().cut('\n').1 == expected.cut('\n').1

    if name == "visitor" {
      sign_in_by_form(tab, "ravi", "a-password")
      expect tab.title() == "Timetable · Meridian v Halden"
    }

    expect tab.address() == "/hearings/{case.id}/timetable"
    tab.back()
    expect tab.address() == "/"
  })
}

// Opens a hearing in which Vic is both an arbitrator and a witness, without asking him.
fn involve_vic(people: Cast, name: Str) {
  id = people.mei.send(Server.hearings.open(Details { ..details, claimant: name }))
  case = Cast { ..people, id }
  case.seat("clara", :claimant_team)
  case.seat("vic", :arbitrator)
  case.list(name, :claimant)
  _ = case.clara.send(case.sharing(name, "vic"))
}

test "strangers can't make someone's first screen as long as they like" with test_tabs {
  play(() => {
    people = empty_hearing()
    for _ in 0..20 { involve_vic(people, "Junk") }
    tab = joined("vic").open_tab("/")
    expect (tab.count(css(".cards li")), tab.count(css(".witness-notice"))) == (12, 12)
  })
}

test "each of someone's hearings and windows is on just one page" with test_tabs {
  count = each(12, 13, 25)
  play(() => {
    people = empty_hearing()
    names = List.filled_by(count, number => Text("Case {number}"))
    for name in names { involve_vic(people, name) }

    tab = joined("vic").open_tab("/")
    var titles = List<Text>(), headings = List<Text>()
    for page in 0..count.ceil_div(12) {
      if page > 0 { tab.click("Next page") }
      expect tab.is_visible("Previous page") == (page > 0)
      titles += tab.texts(css(".cards h2"))
      headings += tab.texts(css(".witness-notice h2"))
    }

    expect not tab.is_visible("Next page")
    expect titles == names.reversed().map(name => Text("{name} v Halden"))
    expect headings == names.map(name => Text("{name}, for the claimant"))
  })
}
