import calls { Edit, Seen }
import test_tabs { css }
import server/scenarios { wait }
import ../share/hearing { Details }
import ../share/samples { march }
import ../share/stay { Stay }
import ./cast { Cast, details, empty_hearing, estimated_hearing }
import ./main { play }
import ./participants
import ./witnesses
import ./stays
import ./hearings

with scenarios

test "the record says who did what, newest first, in Singapore time" with test_tabs {
  play(() => {
    case = empty_hearing()
    wait(8h + 5m)
    case.ravi.send(Server.participants.remove(case.id, Seen.of(case.participant("ravi"))))

    tab = case.open(case.clara, "record")
    expect tab.texts(css("li p")) == [
      "Removed ravi (ravi@example.com).",
      "Added ravi (ravi@example.com): Respondent's team.",
      "Added clara (clara@example.com): Claimant's team.",
      "Opened the hearing.",
    ]
    expect tab.texts(css("li small"))[..2]
      == ["ravi · Tue 2 Mar 2027, 01:05", "mei · Mon 1 Mar 2027, 17:00"]
    expect tab.texts(css("li .badge"))[..2] == ["Respondent's team", "Tribunal secretary"]
  })
}

test "the second page of the record starts where the first ends" with test_tabs {
  play(() => {
    case = empty_hearing()
    for number in 1..=48 { case.seat("junior{number}", :claimant_team) }
    tab = case.open(case.clara, "record")
    expect tab.count(css("li p")) == 50
    tab.click("Older changes")
    expect tab.texts(css("li p")) == ["Opened the hearing."]
  })
}

test "the record gives a witness's new place and days" {
  play(() => {
    case = estimated_hearing()
    case.make_available("Cho", [9, 8])
    case.mei.send(Server.witnesses.move(case.id, case.witness("Ana").id, none))
    expect case.clara.send(Server.record.newest(case.id, none)).lines[..2].map(line => line.text)
      == ["Moved Ana from number 1 to number 3.", "Set Cho's days: Mon 8 Mar to Tue 9 Mar."]
  })
}

fn entries(case: Cast) -> List<Text> {
  case.clara.send(Server.record.newest(case.id, none)).lines.map(line => line.text)
}

test "the record gives a side's note, a new venue, and which of two appearances was changed" {
  play(() => {
    case = estimated_hearing()
    (cho, noted) = (case.witness("Cho").id, Stay { note: "Can't come" })
    _ = case.ravi.send(Server.stays.save(case.id, cho, Edit.of(Stay {}, noted)))
    _ = case.ravi.send(Server.stays.save(case.id, cho, Edit.of(noted, Stay { days: [march(8)] })))
    moved = Edit.of(details, Details { ..details, venue: "Maxwell Chambers" })
    _ = case.mei.send(Server.hearings.set_details(case.id, moved))
    case.list("Ana", :claimant)
    case.estimate(:claimant, "Ana", 10, 40)
    expect entries(case)[..5] == [
      "Changed Ana (number 1) from 10–30 min to 10–40 min.",
      "Listed Ana for the claimant.",
      "Changed the venue to “Maxwell Chambers”.",
      "Set Cho's days: Mon 8 Mar. Cleared the note for Cho.",
      "Changed the note for Cho to “Can't come”.",
    ]
  })
}

test "ticking the same days in another order isn't recorded as a change" {
  play(() => {
    case = estimated_hearing()
    case.make_available("Cho", [9, 8])
    before = entries(case)
    case.make_available("Cho", [8, 9])
    expect entries(case) == before
  })
}
