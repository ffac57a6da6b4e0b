import calls { Seen }
import test_tabs { css }
import server/scenarios { becomes_true }
import ../share/hearing { Details }
import ./account { joined }
import ./cast {
  Cast, ana_released, cho_part_heard, clear_hearing, details, email_of, estimated_hearing,
  three_witnesses,
}
import ./hearings
import ./main { play }
import ./participants
import ./plans
import ./witnesses

with scenarios

test "a witness follows their own window, until their team stops sharing it" with test_tabs {
  play(() => {
    case = estimated_hearing()
    team = case.open(case.ravi, "availability")
    team.click("Share with Cho")
    team.type("Their email", "Cho@example.com")
    team.click("Save")
    expect team.is_visible("Shared with cho@example.com")

    tab = joined("cho").open_tab("/")
    expect tab.texts(css("dd")) == ["Mon 8 Mar, 11:55", "Mon 8 Mar, 15:00", "Tue 9 Mar, 12:20"]
    case.estimate(:claimant, "Ana", none, none)
    expect becomes_true(15s, () => tab.texts(css("dd"))[0] == "Mon 8 Mar, 11:45")
    expect tab.has_text(css(".alert"), "expect these times to move later")
    case.make_available("Cho", [8])
    expect becomes_true(15s, () => tab.has_text(css("main"), "Speak to your lawyers"))
    expect tab.texts(css(".day-strip .mark-needed")) == ["Mon 8"]
    expect tab.texts(css(".day-strip .mark-clash")) == ["Tue 9"]

    team.click("Share with Cho")
    team.type("Their email", "")
    team.click("Save")
    expect becomes_true(15s, () => not tab.has_text(css("main"), "Meridian"))
  })
}

test "a witness is sent nothing of the others, and nothing at all once they're off the list" {
  play(() => {
    (case, cho) = (estimated_hearing(), joined("cho"))
    _ = case.ravi.send(case.sharing("Cho", "cho"))
    reply = cho.post_call(Server.contacts.my_notices(1))
    rest = reply.body.replace(`"sender":"ravi@example.com"`, "")
    expect rest.contains("Cho") and ["Ana", "ravi", "clara", "mei"].all(it => not rest.contains(it))
    expect cho.send(Server.plans.get(case.id)) fails e and e.kind is :not_found

    case.take_off("Cho")
    expect cho.send(Server.contacts.my_notices(1)).items.is_empty()
  })
}

test "only a witness's own side can share their window" with test_tabs {
  play(() => {
    case = estimated_hearing()
    for other in [case.clara, case.mei] {
      expect not case.open(other, "availability").is_visible("Share with Cho")
      expect other.send(case.sharing("Cho", "press")) fails e and e.kind is :forbidden
    }
  })
}

test "each witness is sent only their own window, and a stranger none" {
  play(() => {
    case = estimated_hearing()
    _ = case.ravi.send(case.sharing("Cho", "cho"))
    _ = case.clara.send(case.sharing("Ben", "ben"))
    for (account, shown) in [("cho", "Cho"), ("ben", "Ben"), ("mal", "")] {
      notices = joined(account).send(Server.contacts.my_notices(1)).items
      expect notices.map(it => it.name).join(", ") == shown
    }
  })
}

// Before you add a field here, see that NOTES.md lets a witness see it.
test "a witness is sent what NOTES.md lists, and nothing more" {
  play(() => {
    case = estimated_hearing()
    case.set_details(Details { ..details, reference: "ARB 14/27", venue: "Maxwell Chambers" })
    case.make_available("Cho", [8])
    _ = case.ravi.send(case.sharing("Cho", "cho"))
    expect joined("cho").post_call(Server.contacts.my_notices(1)).body
      == [
        `{"items":[{"title":"Meridian v Halden","venue":"Maxwell Chambers",`,
        `"dates":["2027-03-08","2027-03-09"],"name":"Cho","side":"respondent",`,
        `"earliest":{"date":"2027-03-08","minute":715},"latest":{"date":"2027-03-08","minute":900},`,
        `"released_by":{"date":"2027-03-09","minute":740},`,
        `"status":{"flagged":"may_leave_part_heard"},"is_provisional":false,`,
        `"days_needed":["2027-03-08","2027-03-09"],"days_missed":["2027-03-09"],`,
        `"stay":{"days":["2027-03-08"],"note":""},"sender":"ravi@example.com"}],"has_more":false}`,
      ].join("")
  })
}

test "someone who appears twice is shown both windows, which follow the order" with test_tabs {
  play(() => {
    case = estimated_hearing()
    for name in ["Ana", "Ben"] { _ = case.clara.send(case.sharing(name, "ana")) }
    case.mei.send(Server.witnesses.move(case.id, case.witness("Ana").id, none))
    expect joined("ana").open_tab("/").texts(css("dd")) == [
      "Mon 8 Mar, 12:25", "Mon 8 Mar, 15:50", "Tue 9 Mar, 12:20",
      "Mon 8 Mar, 10:00", "Mon 8 Mar, 10:00", "Mon 8 Mar, 11:30",
    ]
  })
}

test "a witness isn't told that time has run out before any sittings are set" with test_tabs {
  play(() => {
    case = three_witnesses()
    _ = case.ravi.send(case.sharing("Cho", "cho"))
    expect joined("cho").open_tab("/").texts(css("dd"))
      == ["Not known yet", "Not known yet", "Not known yet"]
  })
}

test "a removed person keeps a window that's shared with them, and the secretary is warned"
    with test_tabs {
  play(() => {
    case = estimated_hearing()
    _ = case.ravi.send(case.sharing("Cho", "ravi"))
    office = case.open(case.mei, "participants")
    office.click("Remove ravi")
    expect office.has_text(css("dialog"), "apart from any witness's window")
    office.click("Remove")
    expect case.ravi.send(Server.plans.get(case.id)) fails e and e.kind is :not_found
    expect case.ravi.send(Server.contacts.my_notices(1)).items.map(it => it.name) == ["Cho"]
  })
}

test "a released witness sees when that was, and is sent nobody's minutes" with test_tabs {
  play(() => {
    _ = ana_released()
    ana = joined("ana")
    tab = ana.open_tab("/")
    expect tab.texts(css(".badge, dt, dd")) == ["Released", "Released at", "Mon 8 Mar, 11:45"]
    expect ana.post_call(Server.contacts.my_notices(1)).body
      == [
        `{"items":[{"title":"Meridian v Halden","venue":"",`,
        `"dates":["2027-03-08","2027-03-09"],"name":"Ana","side":"claimant",`,
        `"released_by":{"date":"2027-03-08","minute":705},`,
        `"outcome":"released","status":"released","is_provisional":false,`,
        `"days_needed":[],"days_missed":[],`,
        `"stay":{"days":["2027-03-08","2027-03-09"],"note":""},"sender":"clara@example.com"}],`,
        `"has_more":false}`,
      ].join("")
  })
}

test "a part-heard witness sees when they resume, and whether they'll have left" with test_tabs {
  play(() => {
    case = cho_part_heard()
    _ = case.ravi.send(case.sharing("Cho", "cho"))
    tab = joined("cho").open_tab("/")
    expect tab.texts(css(".badge, dt, dd"))
      == ["Part-heard", "You resume at", "Tue 9 Mar, 10:00", "Released by", "Tue 9 Mar, 11:55"]
    case.make_available("Cho", [8])
    expect becomes_true(
      15s,
      () => tab.texts(css(".badge")) == ["Part-heard", "Called after flying home"],
    )
  })
}

// ## Who sent it

// Eve copies the hearing's name, seats a second address of hers as "Clara", and sends Ben a window.
fn false_hearing(real: Cast) -> Cast {
  eve = joined("eve")
  id = eve.send(Server.hearings.open(details))
  case = Cast { id, mei: eve, clara: joined("eve2"), ravi: real.ravi }
  case.list("Ben", :claimant)
  eve.send(Server.participants.add(id, "Clara", email_of("eve2"), :claimant_team))
  case.seat("ravi", :respondent_team)
  _ = case.clara.send(case.sharing("Ben", "ben"))
  case
}

test "a witness can tell a false window by its sender, even once the real one has left"
    with test_tabs {
  play(() => {
    case = clear_hearing()
    _ = false_hearing(case)
    tab = joined("ben").open_tab("/")
    senders: List<Text> = ["Sender: clara@example.com", "Sender: eve2@example.com"]
    expect tab.texts(css(".witness-notice .origin")) == senders

    case.mei.send(Server.participants.remove(case.id, Seen.of(case.participant("clara"))))
    tab.reload()
    expect tab.texts(css(".witness-notice .origin")) == senders
  })
}

test "a lawyer can tell a false hearing by who opened it, even once they've handed it over"
    with test_tabs {
  play(() => {
    case = clear_hearing()
    fake = false_hearing(case)
    tab = case.ravi.open_tab("/")
    openers: List<Text> = ["Opened by: eve@example.com", "Opened by: mei@example.com"]
    expect tab.texts(css(".cards .origin")) == openers

    fake.seat("mei", :secretary)
    case.mei.send(Server.participants.remove(fake.id, Seen.of(fake.participant("eve"))))
    tab.reload()
    expect tab.texts(css(".cards .origin")) == openers
  })
}

type Lawyer = clara | colin
type Act = set(by: Lawyer, address: Inbox?) | give_days(by: Lawyer) | respell | leave(by: Lawyer)
type Inbox = ben | ben2

test "a window's sender is whoever last set its address, whatever else is done" (acts: [Act; 6]) {
  set_time_limit(2m)
  play(() => {
    case = three_witnesses()
    case.seat("colin", :claimant_team)
    (id, ben) = (case.id, case.witness("Ben").id)
    (lawyers, inboxes) = ([case.clara, joined("colin")], [joined("ben"), joined("ben2")])
    var shared: (Inbox, Lawyer)? = none, gone = List<Lawyer>(), name = Text("Ben")
    for act in acts {
      match act {
        :set(by, _) | :give_days(by) | :leave(by) if gone.has(by) => {}
        :set(by, address) => {
          change = Edit.of(contact_for(shared?.0), contact_for(address))
          _ = lawyers[Int(by)].send(Server.contacts.save(id, ben, change))
          if address != shared?.0 { shared = address.map(inbox => (inbox, by)) }
        }
        :give_days(by) => Cast { ..case, clara: lawyers[Int(by)] }.make_available(name, [8])
        :respell => {
          _ = case.mei.send(case.renaming(name, "{name}n", :same_person))
          name += "n"
        }
        :leave(by) => {
          case.mei.send(Server.participants.remove(id, Seen.of(case.participant(by.name))))
          gone.push(by)
        }
      }

      for inbox in Inbox.all {
        notices = inboxes[Int(inbox)].send(Server.contacts.my_notices(1)).items
        expect notices.map(it => it.sender else "nobody").join(", ")
          == if shared is some((to, by)) and to == inbox { "{by.name}@example.com" } else { "" }
      }
    }
  })
}

fn contact_for(inbox: Inbox?) -> Contact { Contact { address: inbox.map(it => email_of(it.name)) } }

test "an address is marked if its letters only look like the real one's" with test_tabs {
  play(() => {
    (case, double) = (three_witnesses(), joined("m\u{435}i"))
    Cast { ..case, id: double.send(Server.hearings.open(details)), mei: double }.seat(
      "ravi",
      :respondent_team,
    )
    expect case.ravi.open_tab("/").texts(css(".origin"))
      == ["Opened by: m\u{435}i@example.com Has unusual letters", "Opened by: mei@example.com"]
  })
}
