import test_tabs { css }
import server/scenarios { becomes_true }
import ./account { joined }
import ./cast { clear_hearing, empty_hearing, estimated_hearing, three_witnesses }
import ./contacts
import ./main { play }

with scenarios

test "the secretary lists a witness, corrects their name, and takes them off" with test_tabs {
  play(() => {
    case = empty_hearing()
    tab = case.open(case.mei, "witnesses")
    tab.click("Add a witness")
    tab.type("Name", "Ana Tann")
    tab.type("Description", "Master")
    tab.type("Called by", "Respondent")
    tab.click("Add")
    tab.click("Edit Ana Tann")
    tab.type("Name", "Ana Tan")
    tab.click("Save")
    expect tab.texts(css(".witness > *")) == ["Ana Tan", "Respondent · Master"]

    tab.click("Remove Ana Tan")
    tab.click("Remove")
    expect tab.is_visible("The secretary hasn't listed any witnesses yet.")
  })
}

test "a team's screen follows the secretary's change of order" with test_tabs {
  play(() => {
    case = estimated_hearing()
    (office, team) = (case.open(case.mei, "witnesses"), case.open(case.ravi, "witnesses"))
    office.click("Move Ana")
    office.press("arrowdown")
    office.press("enter")
    expect office.texts(css(".witness strong")) == ["Ben", "Ana", "Cho"]
    expect office.texts(css(".window p"))[1] == "Mon 8 Mar, 10:45 to 11:30"
    expect becomes_true(15s, () => team.texts(css(".witness strong")) == ["Ben", "Ana", "Cho"])
    expect team.texts(css(".ordinal")) == ["1", "2", "3"] and team.count(css("main button")) == 0
  })
}

test "a move next to a witness who has since been removed is refused" {
  play(() => {
    case = three_witnesses()
    (ana, cho) = (case.witness("Ana"), case.witness("Cho"))
    case.mei.send(Server.witnesses.remove(case.id, Seen.of(ana)))
    expect case.mei.send(Server.witnesses.move(case.id, cho.id, ana.id)) fails e
      and e.message == "That witness has been taken off the list."
  })
}

test "a team can't change the list, even for its own witnesses" {
  play(() => {
    case = three_witnesses()
    (id, ana, other) = (case.id, case.witness("Ana"), Profile { name: "Dev", description: "" })
    expect case.clara.send(Server.witnesses.add(id, other, :claimant)) fails e
      and e.kind is :forbidden
    expect case.clara.send(Server.witnesses.move(id, ana.id, none)) fails e and e.kind is :forbidden
    expect case.clara.send(Server.witnesses.remove(id, Seen.of(ana))) fails e
      and e.kind is :forbidden
    renaming = Server.witnesses.set_profile(id, ana.id, none, Edit.of(ana.profile, other))
    expect case.clara.send(renaming) fails e and e.kind is :forbidden
  })
}

test "everyone sees a move that would lift a flag, and the secretary can make it" with test_tabs {
  play(() => {
    case = estimated_hearing()
    case.make_available("Cho", [8])
    (office, team) = (case.open(case.mei, "timetable"), case.open(case.ravi, "timetable"))
    expect team.is_visible("Calling them before Ana would lift this, and raise no other flag.")
    expect not team.is_visible("Move Cho to number 1")

    office.click("Move Cho to number 1")
    expect office.texts(css(".witness strong")) == ["Cho", "Ana", "Ben"]
    expect office.count(css(".flags")) == 0
  })
}

test "a suggested move is refused from a team, or once it would flag someone else" {
  play(() => {
    case = estimated_hearing()
    case.make_available("Cho", [8])
    seen = Suggestion {
      witness_id: case.witness("Cho").id,
      before_id: case.witness("Ana").id,
      number: 1,
    }

    moving = Server.witnesses.move_as_suggested(case.id, seen)
    expect case.ravi.send(moving) fails e and e.kind is :forbidden

    case.make_available("Ana", [8])
    expect case.mei.send(moving) fails e and e.message.starts_with("The timetable has changed")
  })
}

// ## Substitutes

test "typing over a name doesn't by itself hand on a witness's days and window" with test_tabs {
  play(() => {
    case = clear_hearing()
    tab = case.open(case.mei, "witnesses")
    tab.click("Edit Ben")
    tab.type("Name", "Dev")
    tab.click("Save")
    expect joined("ben").send(Server.contacts.my_notices(1)).items.map(it => it.name) == ["Ben"]
    expect case.open(case.ravi, "witnesses").texts(css(".witness strong")) == ["Ana", "Ben", "Cho"]
  })
}
