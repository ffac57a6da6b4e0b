// A team's answer for a part-heard witness. Most of these start from cast.tests's `ana_part_heard`.
import calls { Edit, Seen }
import tasks
import server/scenarios { kill, start }
import ../share/estimate { Answer, Estimate }
import ../share/hearing { Allowance }
import ../share/parties { BySide, Side }
import ../share/samples { part_heard, released }
import ./account { joined }
import ./cast { Cast, allowances, ana_part_heard, running_hearing }
import ./estimates
import ./main { play }
import ../share/wording
import ./record

with scenarios

const twenty_to_45 = Answer { fewest: 20, most: 45 }

fn for_ana(case: Cast, side: Side) -> Text {
  case.plan().estimate(side, case.witness("Ana")).map(wording.range) else "none"
}

test "an answer counts on from the minutes used, is recorded once, and changes nothing else" {
  play(() => {
    case = ana_part_heard()
    (before, earlier) = (case.plan(), case.entries())
    for _ in 0..2 { case.answer(:respondent, "Ana", 20, 45) }
    kill()
    start([])

    var expected = copy before
    expected.estimates.respondent[case.witness("Ana").id] = Estimate { shortest: 150, longest: 175 }
    expect case.plan() == expected
    expect case.entries() == ["Changed Ana from 60–120 min to 150–175 min."] + earlier
    expect case.mei.send(Server.record.newest(case.id, none)).lines[0].address == "ravi@example.com"
  })
}

test "only a side's own team can answer, with both figures, and only for a part-heard witness" {
  play(() => {
    case = ana_part_heard()
    case.seat("judge", :arbitrator)
    before = (case.plan(), case.entries())
    answering = case.answering(:respondent, "Ana", twenty_to_45)
    for other in [case.clara, case.mei, joined("judge")] {
      expect other.send(answering) fails e and e.kind is :forbidden
    }

    expect joined("ana").send(answering) fails e and e.kind is :not_found
    expect case.ravi.send(case.answering(:respondent, "Ana", none)) fails e
      and e.message == "Give both the fewest and the most minutes."
    expect case.answer(:respondent, "Ben", 5, 5) fails e and e.message == "Ben isn't part-heard."
    expect (case.plan(), case.entries()) == before

    case.record("Ana", released(8, "13:00", 20, 130))
    expect case.answer(:respondent, "Ana", 5, 5) fails e and e.message == "Ana isn't part-heard."
  })
}

test "an answer is refused once any part of the witness's recorded time has changed" {
  changed = each(
    some(part_heard(8, "13:00", 20, 135)),
    some(part_heard(8, "13:00", 21, 130)),
    some(part_heard(8, "14:30", 20, 130)),
    some(part_heard(9, "13:00", 20, 130)),
    some(released(8, "13:00", 20, 130)),
    none,
  )

  play(() => {
    case = ana_part_heard()
    late = case.answering(:respondent, "Ana", twenty_to_45)
    if changed is some(given) { case.record("Ana", given) } else { case.take_back("Ana") }
    before = (case.plan(), case.entries())
    expect case.ravi.send(late) fails e and e.message.starts_with("Ana's time has changed")
    expect (case.plan(), case.entries()) == before
  })
}

test "an answer can use up the allowance, and not a minute more" {
  play(() => {
    case = ana_part_heard()
    expect case.answer(:respondent, "Ana", 20, 81) fails e
      and e.message.starts_with("That would put the respondent 1m over its allowance")
    case.answer(:respondent, "Ana", 20, 80)
    expect for_ana(case, :respondent) == "150–210 min"
  })
}

// NOTES.md asks the owner about this.
test "a side whose overrun wouldn't fit its allowance has to make room before it answers 0 and 0" {
  play(() => {
    case = running_hearing()
    case.record("Ana", part_heard(8, "15:00", 10, 225))
    expect case.answer(:respondent, "Ana", 0, 0) fails e
      and e.message.contains("would add up to 5h 15m, which is more than its allowance of 5h.")
    case.estimate(:respondent, "Cho", 20, 45)
    case.answer(:respondent, "Ana", 0, 0)
    expect for_ana(case, :respondent) == "225 min"
  })
}

test "the largest allowance doesn't let an answer make an estimate that's over the limit" {
  play(() => {
    case = ana_part_heard()
    largest = BySide { ..allowances(5, 5), respondent: Allowance { hours: 2_400, minutes: 59 } }
    _ = case.mei.send(Server.estimates.set_allowances(case.id, Edit.of(allowances(5, 5), largest)))
    for name in ["Ben", "Cho"] { case.estimate(:respondent, name, 0, 0) }
    expect case.answer(:respondent, "Ana", 0, 143_871) fails e
      and e.message.ends_with("that's more than an estimate can be.")
    case.answer(:respondent, "Ana", 0, 143_870)
    expect for_ana(case, :respondent) == "130–144000 min"
  })
}

test "when two colleagues answer as the secretary corrects, at most one counts, from what it saw" {
  play(() => {
    (case, rita) = (ana_part_heard(), joined("rita"))
    case.seat("rita", :respondent_team)
    first = case.answering(:respondent, "Ana", twenty_to_45)
    second = case.answering(:respondent, "Ana", Answer { fewest: 5, most: 10 })
    correcting = case.recording("Ana", part_heard(8, "13:00", 20, 135))
    simulate(only: [], () => {
      statuses = tasks.map_index(3, i => match i {
        0 => case.ravi.post_call(first).status()
        1 => rita.post_call(second).status()
        else => case.mei.post_call(correcting).status()
      })

      expect statuses == match for_ana(case, :respondent) {
        "150–175 min" => [200, 400, 200]
        "135–140 min" => [400, 200, 200]
        "60–120 min" => [400, 400, 200]
        else => panic("nobody gave that answer")
      }

      expect case.witness("Ana").timing == part_heard(8, "13:00", 20, 135)
    })
  })
}
