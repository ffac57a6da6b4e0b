import calls { Seen }
import test_tabs { css }
import server/scenarios { wait }
import ./cast { empty_hearing, estimated_hearing }
import ./main { play }
import ./participants
import ./witnesses

with scenarios

test "the record says who did what, newest first, in Singapore time" with test_tabs {
  play(() => {
    case = empty_hearing()
    wait(8h + 5m)
    case.ravi.send(Server.participants.remove(case.id, Seen.of(case.participant("ravi"))))

    tab = case.open(case.clara, "record")
    expect tab.texts(css("li p")) == [
      "Removed ravi (ravi@example.com).",
      "Added ravi (ravi@example.com): Respondent's team.",
      "Added clara (clara@example.com): Claimant's team.",
      "Opened the hearing.",
    ]
    expect tab.texts(css("li small"))[..2]
      == ["ravi · Tue 2 Mar 2027, 01:05", "mei · Mon 1 Mar 2027, 17:00"]
    expect tab.texts(css("li .badge"))[..2] == ["Respondent's team", "Tribunal secretary"]
  })
}

test "the second page of the record starts where the first ends" with test_tabs {
  play(() => {
    case = empty_hearing()
    for number in 1..=48 { case.seat("junior{number}", :claimant_team) }
    tab = case.open(case.clara, "record")
    expect tab.count(css("li p")) == 50
    tab.click("Older changes")
    expect tab.texts(css("li p")) == ["Opened the hearing."]
  })
}

test "the record gives a witness's new place and days" {
  play(() => {
    case = estimated_hearing()
    case.make_available("Cho", [9, 8])
    case.mei.send(Server.witnesses.move(case.id, case.witness("Ana").id, none))
    expect case.clara.send(Server.record.newest(case.id, none)).lines[..2].map(line => line.text)
      == ["Moved Ana from number 1 to number 3.", "Set Cho's days: Mon 8 Mar to Tue 9 Mar."]
  })
}
