import tasks
import test_tabs { css }
import server/scenarios { becomes_true }
import ./account { joined }
import ./cast { email_of, empty_hearing }
import ./main { play }

with scenarios

test "the secretary adds someone who has no account yet, and later removes them" with test_tabs {
  play(() => {
    case = empty_hearing()
    office = case.open(case.mei, "participants")
    office.click("Add a person")
    office.type("Name", "Tom Yeo")
    office.type("Email", "Tom@Example.com")
    office.type("Role", "Respondent's team")
    office.click("Add")
    expect office.texts(css(".card.respondent_team small"))
      == ["ravi@example.com", "tom@example.com"]

    tab = joined("tom").open_tab("/")
    tab.click("Meridian v Halden")
    expect tab.is_visible("You: Respondent's team")

    office.click("Remove Tom Yeo")
    office.click("Remove")
    expect becomes_true(
      15s,
      () => tab.is_visible("There's no such hearing, or you aren't taking part in it."),
    )
    expect not tab.has_text(css("body"), "Meridian")
  })
}

test "nobody has two roles, so the secretary can't join a side" {
  play(() => {
    case = empty_hearing()
    for name in ["MEI", "ravi"] {
      expect case.seat(name, :claimant_team) fails e
        and e.message.contains("nobody can have two roles")
    }
  })
}

test "a team can't add anyone, or remove anyone else" with test_tabs {
  play(() => {
    case = empty_hearing()
    tab = case.open(case.clara, "participants")
    expect not tab.is_visible("Add a person") and not tab.is_visible("Remove ravi")

    adding = Server.participants.add(case.id, "Spy", email_of("spy"), :respondent_team)
    expect case.clara.send(adding) fails e and e.kind is :forbidden
    removing = Server.participants.remove(case.id, Seen.of(case.participant("ravi")))
    expect case.clara.send(removing) fails e and e.kind is :forbidden
  })
}

test "anyone can leave but a secretary, so a hearing always has one" with test_tabs {
  play(() => {
    case = empty_hearing()
    tab = case.open(case.clara, "participants")
    tab.click("Leave")
    tab.click("Leave it")
    expect tab.has_text(css("main"), "You aren't in any hearings yet.")

    leaving = Server.participants.remove(case.id, Seen.of(case.participant("mei")))
    expect case.mei.send(leaving) fails e and e.message.contains("another secretary")
  })
}

test "when two secretaries remove each other at once, just one of them is left" {
  play(() => {
    (case, sam) = (empty_hearing(), joined("sam"))
    case.seat("sam", :secretary)
    secretaries = [case.mei, sam]
    removals = ["sam", "mei"].map(
      name => Server.participants.remove(case.id, Seen.of(case.participant(name)))
    )
    simulate(only: [], () => {
      statuses = tasks.map_index(2, i => secretaries[i].post_call(removals[i]).status())
      left =
        case.clara.send(Server.participants.list(case.id)).filter(it => it.capacity is :secretary)
      expect statuses.sorted() == [200, 404]
      expect left.map(it => it.name) == [if statuses[0] == 200 { "mei" } else { "sam" }]
    })
  })
}

test "a lone secretary is advised to add a second, for as long as there's none" with test_tabs {
  play(() => {
    (case, advice) = (empty_hearing(), "You're this hearing's only secretary, so add a second.")
    office = case.open(case.mei, "participants")
    expect office.has_text(css(".alert"), advice)
    expect office.has_text(css(".alert"), "nobody can take over")
    expect not case.open(case.clara, "participants").has_text(css("main"), advice)

    office.click("Add a person")
    office.type("Name", "Sam")
    office.type("Email", "sam@example.com")
    office.type("Role", "Tribunal secretary")
    office.click("Add")
    expect not office.has_text(css("main"), advice)

    office.click("Remove Sam")
    office.click("Remove")
    expect office.has_text(css(".alert"), advice)
  })
}
