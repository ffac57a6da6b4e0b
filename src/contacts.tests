import calls { Seen }
import test_tabs { css }
import server/scenarios { becomes_true }
import ./account { joined }
import ./cast { estimated_hearing }
import ./main { play }
import ./plans
import ./witnesses

with scenarios

test "a witness follows their own window, until their team stops sharing it" with test_tabs {
  play(() => {
    case = estimated_hearing()
    team = case.open(case.ravi, "availability")
    team.click("Share with Cho")
    team.type("Their email", "Cho@example.com")
    team.click("Save")
    expect team.is_visible("Shared with cho@example.com")

    tab = joined("cho").open_tab("/")
    expect tab.texts(css("dd")) == ["Mon 8 Mar, 11:55", "Mon 8 Mar, 15:00", "Tue 9 Mar, 12:20"]
    case.estimate(:claimant, "Ana", none, none)
    expect becomes_true(15s, () => tab.texts(css("dd"))[0] == "Mon 8 Mar, 11:45")
    expect tab.has_text(css(".alert"), "expect these times to move later")
    case.make_available("Cho", [8])
    expect becomes_true(15s, () => tab.has_text(css("main"), "Speak to your lawyers"))

    team.click("Share with Cho")
    team.type("Their email", "")
    team.click("Save")
    expect becomes_true(15s, () => not tab.has_text(css("main"), "Meridian"))
  })
}

test "a witness is sent nothing of the others, and nothing at all once they're off the list" {
  play(() => {
    (case, cho) = (estimated_hearing(), joined("cho"))
    _ = case.ravi.send(case.sharing("Cho", "cho"))
    reply = cho.post_call(Server.contacts.my_notices())
    expect reply.contains("Cho") and not reply.contains("Ana") and not reply.contains("ravi")
    expect cho.send(Server.plans.get(case.id)) fails e and e.kind is :not_found

    case.mei.send(Server.witnesses.remove(case.id, Seen.of(case.witness("Cho"))))
    expect cho.send(Server.contacts.my_notices()).is_empty()
  })
}

test "only a witness's own side can share their window" with test_tabs {
  play(() => {
    case = estimated_hearing()
    for other in [case.clara, case.mei] {
      expect not case.open(other, "availability").is_visible("Share with Cho")
      expect other.send(case.sharing("Cho", "press")) fails e and e.kind is :forbidden
    }
  })
}

test "each witness is sent only their own window, and a stranger none" {
  play(() => {
    case = estimated_hearing()
    _ = case.ravi.send(case.sharing("Cho", "cho"))
    _ = case.clara.send(case.sharing("Ben", "ben"))
    for (account, shown) in [("cho", "Cho"), ("ben", "Ben"), ("mal", "")] {
      notices = joined(account).send(Server.contacts.my_notices())
      expect notices.map(it => it.appearance.witness.profile.name).join(", ") == shown
    }
  })
}
