import tasks
import test_tabs { css }
import server/scenarios { becomes_true, wait }
import ../share/stay { Stay }
import ./account { joined }
import ./cast {
  Cast, cho_part_heard, clear_hearing, empty_hearing, estimated_hearing, three_witnesses,
}
import ./contacts
import ./main { play }
import ./screens { windows }

with scenarios

test "the secretary lists a witness, corrects their name, and takes them off" with test_tabs {
  play(() => {
    case = empty_hearing()
    tab = case.open(case.mei, "witnesses")
    tab.click("Add a witness")
    tab.type("Name", "Ana Tann")
    tab.type("Description", "Master")
    tab.type("Called by", "Respondent")
    tab.click("Add")
    tab.click("Edit Ana Tann")
    tab.type("Name", "Ana Tan")
    tab.click("The same person")
    tab.click("Save")
    expect tab.texts(css(".witness > *")) == ["Ana Tan", "Respondent · Master"]

    tab.click("Remove Ana Tan")
    tab.click("Remove")
    expect tab.is_visible("The secretary hasn't listed any witnesses yet.")
  })
}

test "a team's screen follows the secretary's change of order" with test_tabs {
  play(() => {
    case = estimated_hearing()
    (office, team) = (case.open(case.mei, "witnesses"), case.open(case.ravi, "witnesses"))
    office.click("Move Ana")
    office.press("arrowdown")
    office.press("enter")
    expect office.texts(css(".witness strong")) == ["Ben", "Ana", "Cho"]
    expect office.texts(css(".window p"))[1] == "Mon 8 Mar, 10:45 to 11:30"
    expect becomes_true(15s, () => team.texts(css(".witness strong")) == ["Ben", "Ana", "Cho"])
    expect team.texts(css(".ordinal")) == ["1", "2", "3"] and team.count(css("main button")) == 0
  })
}

test "a move next to a witness who has since been removed is refused" {
  play(() => {
    case = three_witnesses()
    (ana, cho) = (case.witness("Ana"), case.witness("Cho"))
    case.take_off("Ana")
    expect case.mei.send(Server.witnesses.move(case.id, cho.id, ana.id)) fails e
      and e.message == "That witness has been taken off the list."
  })
}

test "a team can't change the list, even for its own witnesses" {
  play(() => {
    case = three_witnesses()
    (id, ana, other) = (case.id, case.witness("Ana"), Profile { name: "Dev", description: "" })
    expect case.clara.send(Server.witnesses.add(id, other, :claimant)) fails e
      and e.kind is :forbidden
    expect case.clara.send(Server.witnesses.move(id, ana.id, none)) fails e and e.kind is :forbidden
    expect case.clara.send(Server.witnesses.remove(id, Seen.of(ana))) fails e
      and e.kind is :forbidden
    expect case.clara.send(case.setting_profile("Ana", other, none)) fails e
      and e.kind is :forbidden
  })
}

test "everyone sees a move that would lift a flag, and the secretary can make it" with test_tabs {
  play(() => {
    case = estimated_hearing()
    case.make_available("Cho", [8])
    (office, team) = (case.open(case.mei, "timetable"), case.open(case.ravi, "timetable"))
    expect team.is_visible("Calling them before Ana would lift this, and raise no other flag.")
    expect not team.is_visible("Move Cho to number 1")

    office.click("Move Cho to number 1")
    expect office.texts(css(".witness strong")) == ["Cho", "Ana", "Ben"]
    expect office.count(css(".flags")) == 0
  })
}

test "a suggested move is refused from a team, or once it would flag someone else" {
  play(() => {
    case = estimated_hearing()
    case.make_available("Cho", [8])
    seen = Suggestion {
      witness_id: case.witness("Cho").id,
      before_id: case.witness("Ana").id,
      number: 1,
    }

    moving = Server.witnesses.move_as_suggested(case.id, seen)
    expect case.ravi.send(moving) fails e and e.kind is :forbidden

    case.make_available("Ana", [8])
    expect case.mei.send(moving) fails e and e.message.starts_with("The timetable has changed")
  })
}

test "for someone with recorded time, the page only offers to correct their name" with test_tabs {
  play(() => {
    case = cho_part_heard()
    case.list("Eve", :respondent)
    tab = case.open(case.mei, "witnesses")
    for name in ["Ana", "Cho"] {
      expect not tab.is_visible("Move {name}") and tab.is_disabled("Remove {name}")
    }

    tab.click("Move Eve")
    for _ in 0..3 { tab.press("arrowup") }
    tab.press("enter")
    tab.click("Edit Ana")
    tab.type("Name", "Anna")
    expect not tab.is_visible("A substitute")
    tab.click("The same person")
    tab.click("Save")
    expect tab.texts(css(".witness strong")) == ["Anna", "Ben", "Cho", "Eve", "Dev"]
    expect tab.texts(css(".ordinal")) == ["1", "2", "3", "4", "5"]
  })
}

// ## Substitutes

test "typing over a name doesn't by itself hand on a witness's days and window" with test_tabs {
  play(() => {
    case = clear_hearing()
    tab = case.open(case.mei, "witnesses")
    tab.click("Edit Ben")
    tab.type("Name", "Dev")
    tab.click("Save")
    expect joined("ben").send(Server.contacts.my_notices(1)).items.map(it => it.name) == ["Ben"]
    expect case.open(case.ravi, "witnesses").texts(css(".witness strong")) == ["Ana", "Ben", "Cho"]
  })
}

test "a new name isn't saved without an answer, and the same person keeps everything"
    with test_tabs {
  play(() => {
    case = clear_hearing()
    (tab, before) = (case.open(case.mei, "witnesses"), case.entries())
    tab.click("Edit Ben")
    tab.type("Name", "Benn")
    expect not tab.is_checked("The same person") and not tab.is_checked("A substitute")
    tab.click("Save")
    expect tab.is_visible("Say whether this is the same person or a substitute.")
    expect case.entries() == before

    tab.click("The same person")
    tab.click("Save")
    expect windows(tab) == [
      "Ana: Mon 8 Mar, 10:00, Clear",
      "Benn: Mon 8 Mar, 11:10 to 12:30, Clear",
      "Cho: Mon 8 Mar, 11:55 to 15:00, Clear",
    ]
    expect joined("ben").open_tab("/").is_visible("Benn, for the claimant")
  })
}

test "changing only a description asks nothing, and an answer goes with the name that it was for"
    with test_tabs {
  play(() => {
    case = clear_hearing()
    tab = case.open(case.mei, "witnesses")
    tab.click("Edit Ben")
    tab.type("Description", "Master")
    expect not tab.is_visible("A substitute")
    tab.type("Name", "Dev")
    tab.click("A substitute")
    tab.type("Name", "Ben")
    tab.click("Save")
    expect case.entries()[0] == "Changed number 2 from “Ben” to “Ben, Master”."
    expect windows(tab)[1] == "Ben: Mon 8 Mar, 11:10 to 12:30, Clear"

    tab.click("Edit Ben")
    tab.type("Name", "Dev")
    expect not tab.is_checked("The same person") and not tab.is_checked("A substitute")
  })
}

test "a substitute takes a witness's place and side, and nothing else" with test_tabs {
  play(() => {
    case = clear_hearing()
    (tab, before) = (case.open(case.mei, "witnesses"), case.entries())
    tab.click("Edit Ben")
    tab.type("Name", "Dev")
    expect tab.has_text(css("dialog"), "This takes Ben off the list, with both sides' estimates")
    tab.click("A substitute")
    tab.click("Save")
    expect tab.count(css("dialog[open]")) == 0
    expect windows(tab) == [
      "Ana: Mon 8 Mar, 10:00, Clear",
      "Dev: Mon 8 Mar, 11:10 to 12:30, Awaiting available days",
      "Cho: Mon 8 Mar, 11:10 to 12:30, Provisional",
    ]
    expect tab.texts(css(".witness small")) == ["Claimant", "Claimant", "Respondent"]
    expect case.entries() == ["Replaced number 2, “Ben”, with a substitute, “Dev”."] + before
    expect joined("ben").send(Server.contacts.my_notices(1)).items.is_empty()

    saved = case.plan()
    expect Side.all.map(side => saved.hearing.longest_total(saved.estimates.get(side)))
      == [170, 180]

    case.make_available("Dev", [8, 9])
    case.estimate(:claimant, "Dev", 20, 40)
    case.estimate(:respondent, "Dev", 30, 50)
    tab.reload()
    expect windows(tab) == [
      "Ana: Mon 8 Mar, 10:00, Clear",
      "Dev: Mon 8 Mar, 11:10 to 12:30, Clear",
      "Cho: Mon 8 Mar, 12:00 to 15:00, Clear",
    ]
  })
}

test "only the secretary can put in a substitute, and can on a full list" {
  play(() => {
    case = clear_hearing()
    case.seat("judge", :arbitrator)
    for number in 4..=100 { case.list("Witness {number}", :respondent) }
    replacing = case.renaming("Ben", "Dev", :substitute)
    for other in [case.clara, case.ravi, joined("judge")] {
      expect other.send(replacing) fails e and e.kind is :forbidden
    }

    _ = case.mei.send(replacing)
    listed = case.plan().hearing.witnesses
    expect listed.size == 100 and listed[1].profile.name == "Dev"
  })
}

// ## A substitute, and screens that were opened earlier

fn expect_nothing_for(case: Cast, name: Str) {
  (saved, witness) = (case.plan(), case.witness(name))
  expect saved.stay(witness) == Stay {}
  expect Side.all.all(side => saved.estimate(side, witness) is none)
  expect case.clara.send(Server.contacts.ours(case.id))[witness.id].address is none
}

test "days or an address that were typed for a witness aren't saved for their substitute"
    with test_tabs {
  (button, field, typed) =
    each(("Set days for Ben", "Note", "SQ608"), ("Share with Ben", "Their email", "b@example.com"))
  play(() => {
    case = clear_hearing()
    tab = case.open(case.clara, "availability")
    tab.click(button)
    tab.type(field, typed)

    // Clara's save is on its way when Dev is put in.
    tab.set_network(:late_request(5s))
    tab.click("Save")
    _ = case.mei.send(case.renaming("Ben", "Dev", :substitute))
    wait(15s)
    expect tab.has_text(css("body"), "That witness has been taken off the list.")
    expect_nothing_for(case, "Dev")

    tab.click(button.replace("Ben", "Dev"))
    expect tab.value(field) == ""
  })
}

// What has become of a team's screen by the time that it saves.
type Screen = stale | caught_up | reloaded

test "a team that was estimating a witness can save the rest, and the substitute gets nothing"
    with test_tabs {
  screen = each(Screen.all)
  play(() => {
    case = clear_hearing()
    tab = case.open(case.ravi, "estimates")
    for (name, shortest, longest) in [("Ben", "40", "40"), ("Cho", "25", "60")] {
      tab.type("Shortest for {name}", shortest)
      tab.type("Longest for {name}", longest)
    }

    if screen is :stale {
      tab.set_network(:late_request(5s))
      tab.click("Save estimates")
    }

    _ = case.mei.send(case.renaming("Ben", "Dev", :substitute))
    wait(15s)
    if screen is :reloaded { tab.reload() }
    expect tab.value("Shortest for Dev") == "" and tab.value("Longest for Dev") == ""

    tab.click("Save estimates")
    if tab.is_visible("Keep mine") {
      tab.click("Keep mine")
      tab.click("Save estimates")
    }

    given = case.plan().estimate(:respondent, case.witness("Cho"))
    expect given?.shortest == 25 and given?.longest == 60
    expect_nothing_for(case, "Dev")
  })
}

test "another secretary's late correction doesn't rename the substitute" {
  play(() => {
    (case, sam) = (clear_hearing(), joined("sam"))
    case.seat("sam", :secretary)
    late = case.renaming("Ben", "Benn", each(Renaming.all))
    _ = case.mei.send(case.renaming("Ben", "Dev", :substitute))
    expect sam.send(late) fails e and e.message == "That witness has been taken off the list."
  })
}

test "whatever is saved for a witness just as they're replaced, the substitute gets none of it" {
  play(() => {
    case = clear_hearing()
    noting = case.setting_stay("Ben", Stay { ..case.stay("Ben"), note: "SQ608" })
    estimating = case.estimating(:respondent, "Ben", 40, 40)
    replacing = case.renaming("Ben", "Dev", :substitute)
    simulate(only: [], () => {
      replies = tasks.map_index(3, i => match i {
        0 => case.mei.post_call(replacing)
        1 => case.clara.post_call(noting)
        else => case.ravi.post_call(estimating)
      })

      expect replies[0].status() == 200
      expect replies[1].status() == 200 or replies[1].contains("has been taken off the list")
      expect replies[2].status() == 200 or replies[2].contains("changed_elsewhere")
      expect_nothing_for(case, "Dev")
    })
  })
}
