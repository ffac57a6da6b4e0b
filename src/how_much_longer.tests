// A team's answer for a part-heard witness. Most of these start from cast.tests's `ana_part_heard`.
import tasks
import test_tabs { BrowserTab, css }
import server/scenarios { becomes_true, kill, start, wait }
import ../share/estimate { Answer, Estimate }
import ../share/hearing { Allowance }
import ../share/parties { BySide, Side }
import ../share/samples { part_heard, released }
import ../share/wording
import ./account { joined }
import ./cast { Cast, allowances, ana_part_heard, ready_hearing }
import ./main { play }
import ./record
import ./screens { spreadsheet, windows }

with scenarios

const twenty_to_45 = Answer { fewest: 20, most: 45 }

fn for_ana(case: Cast, side: Side) -> Text {
  case.plan().estimate(side, case.witness("Ana")).map(wording.range) else "none"
}

test "an answer counts on from the minutes used, is recorded once, and changes nothing else" {
  play(() => {
    case = ana_part_heard()
    (before, earlier) = (case.plan(), case.entries())
    for _ in 0..2 { case.answer(:respondent, "Ana", 20, 45) }
    kill()
    start([])

    var expected = copy before
    expected.estimates.respondent[case.witness("Ana").id] = Estimate { shortest: 150, longest: 175 }
    expect case.plan() == expected
    expect case.entries() == ["Changed Ana from 60–120 min to 150–175 min."] + earlier
    expect case.mei.send(Server.record.newest(case.id, none)).lines[0].address == "ravi@example.com"
  })
}

test "only a side's own team can answer, with both figures, and only for a part-heard witness" {
  play(() => {
    case = ana_part_heard()
    case.seat("judge", :arbitrator)
    before = (case.plan(), case.entries())
    answering = case.answering(:respondent, "Ana", twenty_to_45)
    for other in [case.clara, case.mei, joined("judge")] {
      expect other.send(answering) fails e and e.kind is :forbidden
    }

    expect joined("ana").send(answering) fails e and e.kind is :not_found
    expect case.ravi.send(case.answering(:respondent, "Ana", none)) fails e
      and e.message == "Give both the fewest and the most minutes."
    expect case.answer(:respondent, "Ben", 5, 5) fails e and e.message == "Ben isn't part-heard."
    expect (case.plan(), case.entries()) == before

    case.record("Ana", released(8, "13:00", 20, 130))
    expect case.answer(:respondent, "Ana", 5, 5) fails e and e.message == "Ana isn't part-heard."
  })
}

test "an answer is refused once any part of the witness's recorded time has changed" {
  changed = each(
    some(part_heard(8, "13:00", 20, 135)),
    some(part_heard(8, "13:00", 21, 130)),
    some(part_heard(8, "14:30", 20, 130)),
    some(part_heard(9, "13:00", 20, 130)),
    some(released(8, "13:00", 20, 130)),
    none,
  )

  play(() => {
    case = ana_part_heard()
    late = case.answering(:respondent, "Ana", twenty_to_45)
    if changed is some(given) { case.record("Ana", given) } else { case.take_back("Ana") }
    before = (case.plan(), case.entries())
    expect case.ravi.send(late) fails e and e.message.starts_with("Ana's time has changed")
    expect (case.plan(), case.entries()) == before
  })
}

test "an answer can use up the allowance, and not a minute more" {
  play(() => {
    case = ana_part_heard()
    expect case.answer(:respondent, "Ana", 20, 81) fails e
      and e.message.starts_with("That would put the respondent 1m over its allowance")
    case.answer(:respondent, "Ana", 20, 80)
    expect for_ana(case, :respondent) == "150–210 min"
  })
}

test "a side whose overrun wouldn't fit its allowance has to make room before it answers 0 and 0" {
  play(() => {
    case = ready_hearing()
    case.record("Ana", part_heard(8, "15:00", 10, 225))
    expect case.answer(:respondent, "Ana", 0, 0) fails e
      and e.message.contains("would add up to 5h 15m, which is more than its allowance of 5h.")
    case.estimate(:respondent, "Cho", 20, 45)
    case.answer(:respondent, "Ana", 0, 0)
    expect for_ana(case, :respondent) == "225 min"
  })
}

test "the largest allowance doesn't let an answer make an estimate that's over the limit" {
  play(() => {
    case = ana_part_heard()
    largest = BySide { ..allowances(5, 5), respondent: Allowance { hours: 2_400, minutes: 59 } }
    _ = case.mei.send(case.allowing(largest))
    for name in ["Ben", "Cho"] { case.estimate(:respondent, name, 0, 0) }
    expect case.answer(:respondent, "Ana", 0, 143_871) fails e
      and e.message.ends_with("that's more than an estimate can be.")
    case.answer(:respondent, "Ana", 0, 143_870)
    expect for_ana(case, :respondent) == "130–144000 min"
  })
}

test "when two colleagues answer as the secretary corrects, at most one counts, from what it saw" {
  play(() => {
    (case, rita) = (ana_part_heard(), joined("rita"))
    case.seat("rita", :respondent_team)
    first = case.answering(:respondent, "Ana", twenty_to_45)
    second = case.answering(:respondent, "Ana", Answer { fewest: 5, most: 10 })
    correcting = case.recording("Ana", part_heard(8, "13:00", 20, 135))
    simulate(only: [], () => {
      statuses = tasks.map_index(3, i => match i {
        0 => case.ravi.post_call(first).status()
        1 => rita.post_call(second).status()
        else => case.mei.post_call(correcting).status()
      })

      expect statuses == match for_ana(case, :respondent) {
        "150–175 min" => [200, 400, 200]
        "135–140 min" => [400, 200, 200]
        "60–120 min" => [400, 400, 200]
        else => panic("nobody gave that answer")
      }

      expect case.witness("Ana").timing == part_heard(8, "13:00", 20, 135)
    })
  })
}

// ## Through the page

fn open_form(case: Cast, side: Side) -> BrowserTab {
  tab = case.open(case.team(side), "timetable")
  tab.click("How much longer?")
  tab
}

fn shown(tab: BrowserTab) -> (Text, Text) { (tab.value("Fewest"), tab.value("Most")) }

fn fill_in(tab: BrowserTab, fewest: Str, most: Str) {
  tab.type("Fewest", fewest)
  tab.type("Most", most)
}

fn give(tab: BrowserTab, fewest: Str, most: Str) {
  fill_in(tab, fewest, most)
  tab.click("Save")
}

const windows_at_first: List<Text> = [
  "Ana: Resumes Mon 8 Mar, 14:00, Part-heard Provisional",
  "Ben: Mon 8 Mar, 14:00 to 14:10, Provisional",
  "Cho: Mon 8 Mar, 14:45 to 15:40, Provisional",
]

const windows_once_finished: List<Text> = [
  "Ana: Resumes Mon 8 Mar, 14:00, Part-heard",
  "Ben: Mon 8 Mar, 14:00 to 14:10, Clear",
  "Cho: Mon 8 Mar, 14:45 to 15:40, Clear",
]

const windows_after_twenty_to_45: List<Text> = [
  "Ana: Resumes Mon 8 Mar, 14:00, Part-heard",
  "Ben: Mon 8 Mar, 14:20 to 14:55, May have to leave part-heard",
  "Cho: Mon 8 Mar, 15:05 to Tue 9 Mar, 10:25, Clear",
]

test "only the teams have the button, only while a witness is part-heard, and not on paper"
    with test_tabs {
  play(() => {
    (case, judge) = (ready_hearing(), joined("judge"))
    case.seat("judge", :arbitrator)
    tabs = [case.clara, case.ravi, case.mei, judge].map(person => case.open(person, "timetable"))
    expect not tabs.any(tab => tab.is_visible("How much longer?"))

    for minutes in [130, 120] {
      case.record("Ana", part_heard(8, "13:00", 20, minutes))
      wait(15s)
      expect tabs.map(tab => tab.is_visible("How much longer?")) == [true, true, false, false]
    }

    tabs[0].set_printing(true)
    expect not tabs[0].is_visible("How much longer?")
    case.record("Ana", released(8, "15:10", 25, 180))
    wait(15s)
    expect not tabs.any(tab => tab.is_visible("How much longer?"))
  })
}

test "Ravi answers 20 and 45, and everyone's windows and flags follow" with test_tabs {
  play(() => {
    case = ana_part_heard()
    (earlier, theirs, ana) =
      (case.entries(), case.open(case.clara, "timetable"), joined("ana").open_tab("/"))
    expect windows(theirs) == windows_at_first and ana.is_visible("Mon 8 Mar, 14:10")

    tab = open_form(case, :respondent)
    expect tab.is_visible("The respondent has used 130 minutes on Ana.")
      and shown(tab) == ("0", "0")
    tab.set_network(:lost_reply(1))
    give(tab, "20", "45")
    expect becomes_true(45s, () => tab.count(css("dialog form")) == 0)
    expect windows(tab) == windows_after_twenty_to_45
    expect for_ana(case, :respondent) == "150–175 min" and case.entries().size == earlier.size + 1
    expect becomes_true(15s, () => windows(theirs) == windows_after_twenty_to_45)
    expect ana.texts(css(".witness-notice dd")) == ["Mon 8 Mar, 14:00", "Mon 8 Mar, 14:55"]

    tab.click("How much longer?")
    expect shown(tab) == ("20", "45")
  })
}

test "0 and 0 is saved, even though the form opened with it, and moves no window" with test_tabs {
  play(() => {
    case = ana_part_heard()
    tab = open_form(case, :respondent)
    tab.click("Save")
    expect for_ana(case, :respondent) == "130 min" and windows(tab) == windows_once_finished
  })
}

test "a side that's within its estimate can answer too" with test_tabs {
  play(() => {
    case = ana_part_heard()
    tab = open_form(case, :claimant)
    expect tab.is_visible("The claimant has used 20 minutes on Ana.") and shown(tab) == ("0", "10")
    give(tab, "5", "15")
    expect for_ana(case, :claimant) == "25–35 min" and for_ana(case, :respondent) == "60–120 min"
    expect tab.texts(css(".window p"))[1..]
      == ["Mon 8 Mar, 14:05 to 14:15", "Mon 8 Mar, 14:50 to 15:45"]
  })
}

test "an answer that's backward, blank, fractional or negative is refused" with test_tabs {
  (fewest, most, reason) = each(
    ("45", "20", "The fewest minutes can't be more than the most."),
    ("20", "", "This is required."),
    ("", "", "This is required."),
    ("1.5", "5", "Enter a whole number."),
    ("-5", "5", "Enter from 0 to 144,000 minutes."),
  )

  play(() => {
    case = ana_part_heard()
    before = (case.plan(), case.entries())
    tab = open_form(case, :respondent)
    give(tab, fewest, most)
    expect tab.texts(css("dialog :is(.field-error, .form-error)")).first() == reason
    expect (case.plan(), case.entries()) == before

    // Only what was wrong has to be typed again.
    tab.type("Fewest", "5")
    if most.is_empty() { tab.type("Most", "5") }
    tab.click("Save")
    expect for_ana(case, :respondent) == if most == "20" { "135–150 min" } else { "135 min" }
  })
}

test "a form that was open when Ana's time was corrected has to be opened again" with test_tabs {
  (minutes, has_heard) = each((135, true), (135, false), (100, true))
  play(() => {
    case = ana_part_heard()
    tab = open_form(case, :respondent)
    fill_in(tab, "20", "45")
    if not has_heard {
      tab.set_network(:late_request(5s))
      tab.click("Save")
    }

    case.record("Ana", part_heard(8, "13:00", 20, minutes))
    wait(15s)
    tab.set_network(:ok)
    if has_heard { tab.click("Save") }

    // Pressing again doesn't get it through.
    for _ in 0..2 {
      expect tab.has_text(css("dialog .form-error"), "Ana's time has changed")
      tab.click("Save")
    }

    expect for_ana(case, :respondent) == "60–120 min"
    tab.click("Cancel")
    tab.click("How much longer?")
    expect tab.is_visible("The respondent has used {minutes} minutes on Ana.")
    expect shown(tab) == ("0", if minutes == 100 { "20" } else { "0" })
    give(tab, "20", "45")
    expect for_ana(case, :respondent) == if minutes == 100 { "120–145 min" } else { "155–180 min" }
  })
}

test "a form that's open when Ana is released or taken back stays, and says why it can't save"
    with test_tabs {
  is_released = each(true, false)
  play(() => {
    case = ana_part_heard()
    tab = open_form(case, :respondent)
    fill_in(tab, "20", "45")
    if is_released {
      case.record("Ana", released(8, "13:00", 20, 130))
    } else {
      case.take_back("Ana")
    }

    wait(15s)
    tab.click("Save")
    expect tab.has_text(css("dialog .form-error"), "Ana's time has changed")
    expect for_ana(case, :respondent) == "60–120 min"
  })
}

test "a form asks before it replaces a colleague's answer, and keeps their other estimates"
    with test_tabs {
  play(() => {
    case = ana_part_heard()
    tab = open_form(case, :respondent)
    fill_in(tab, "20", "45")
    case.answer(:respondent, "Ana", 5, 10)
    case.estimate(:respondent, "Ben", 31, 32)
    wait(15s)
    tab.click("Save")
    expect for_ana(case, :respondent) == "135–140 min"
    for place in ["first", "last"] {
      tab.click(css("dialog .field:{place}-child button", text: "Keep mine"))
    }

    tab.click("Save")
    expect case.plan().estimates.respondent.values().map(wording.range)
      == ["150–175 min", "31–32 min", "20–60 min"]
  })
}

test "a side with no estimate gets a blank form, and its answer becomes one" with test_tabs {
  play(() => {
    case = ana_part_heard()
    case.estimate(:respondent, "Ana", none, none)
    tab = open_form(case, :respondent)
    expect tab.count(css(".window .badge", text: "Provisional")) == 3 and shown(tab) == ("", "")
    tab.click("Save")
    expect tab.count(css("dialog .field-error")) == 2

    give(tab, "20", "45")
    expect for_ana(case, :respondent) == "150–175 min"
      and windows(tab) == windows_after_twenty_to_45
    expect case.entries()[0] == "Estimated 150–175 min for Ana."
  })
}

// ## The line in "Still to do"

const respondents_line = "Say how much longer the respondent needs with Ana"

// What's on a screen that's been open all along.
fn to_do(tab: BrowserTab) -> List<Text> {
  wait(15s)
  tab.texts(css(".to-do p"))
}

test "every seat sees an overrun's line, which opens the form for that team alone" with test_tabs {
  (fewest, most) = each(("20", "45"), ("0", "0"))
  play(() => {
    (case, judge) = (ana_part_heard(), joined("judge"))
    case.seat("judge", :arbitrator)
    tabs = [case.ravi, case.clara, case.mei, judge].map(person => case.open(person, "timetable"))
    expect tabs.all(tab => to_do(tab) == [respondents_line] and windows(tab) == windows_at_first)
    expect tabs.all(tab => tab.texts(css(".to-do .badge")) == ["Respondent's team"])
    expect tabs.map(tab => tab.count(css(".to-do :is(a, button)"))) == [1, 0, 0, 0]

    tabs[0].click(respondents_line)
    give(tabs[0], fewest, most)
    expect tabs.all(tab => to_do(tab).is_empty())
  })
}

test "the line is there just while a side is past its longest on a witness who is part-heard"
    with test_tabs {
  play(() => {
    case = ana_part_heard()
    tab = case.open(case.mei, "timetable")
    case.record("Ana", part_heard(8, "13:00", 20, 120))
    expect to_do(tab).is_empty()
    case.record("Ana", part_heard(8, "13:00", 31, 121))
    expect to_do(tab) == ["Say how much longer the claimant needs with Ana", respondents_line]

    case.record("Ana", part_heard(8, "13:00", 20, 130))
    case.answer(:claimant, "Ana", 5, 15)
    expect to_do(tab) == [respondents_line]
    case.estimate(:respondent, "Ana", 60, 130)
    expect to_do(tab).is_empty()

    case.answer(:respondent, "Ana", 20, 45)
    case.record("Ana", part_heard(8, "15:00", 20, 180))
    expect to_do(tab) == [respondents_line] and for_ana(case, :respondent) == "150–175 min"
    case.record("Ana", released(8, "15:10", 25, 180))
    expect to_do(tab).is_empty()
  })
}

test "a side with no estimate is only asked for that" with test_tabs {
  play(() => {
    case = ana_part_heard()
    case.estimate(:respondent, "Ana", none, none)
    tab = case.open(case.ravi, "timetable")
    expect to_do(tab) == ["Enter the respondent's estimates for 1 witness"]
    case.answer(:respondent, "Ana", 20, 45)
    expect to_do(tab).is_empty()
  })
}

test "a recalled witness's line and answer are for the appearance that's part-heard"
    with test_tabs {
  play(() => {
    case = ana_part_heard()
    case.record("Ana", released(8, "13:00", 20, 130))
    case.record("Ben", part_heard(8, "15:00", 10, 40))
    _ = case.mei.send(case.renaming("Ben", "Ana", :same_person))
    tab = case.open(case.ravi, "timetable")
    tab.click("{respondents_line} (number 2)")
    give(tab, "5", "10")
    expect case.entries()[0] == "Changed Ana (number 2) from 30 min to 45–50 min."
  })
}

// ## Until a side that has overrun answers

const warning = "Some estimates have yet to be entered, so expect these times to move later."

// Ana's own screen and Ben's.
fn own_screens(case: Cast) -> List<BrowserTab> {
  _ = case.clara.send(case.sharing("Ben", "ben"))
  ["ana", "ben"].map(name => joined(name).open_tab("/"))
}

fn statuses(tab: BrowserTab) -> List<Text> {
  wait(15s)
  tab.texts(css(".badges .badge"))
}

test "an overrun makes everyone provisional, even once an answer has been refused" with test_tabs {
  play(() => {
    case = ana_part_heard()
    (own, tab) = (own_screens(case), open_form(case, :respondent))
    give(tab, "60", "90")
    expect tab.has_text(css("dialog .form-error"), "10m over its allowance")
    tab.click("Cancel")

    expect statuses(tab) == ["Part-heard", "Provisional", "Provisional", "Provisional"]
    expect tab.texts(css(".window p"))
      == ["Resumes Mon 8 Mar, 14:00", "Mon 8 Mar, 14:00 to 14:10", "Mon 8 Mar, 14:45 to 15:40"]
    expect to_do(tab) == [respondents_line]
    expect own.map(statuses) == [["Part-heard", "Provisional"], ["Provisional"]]
    expect own.all(it => it.is_visible(warning)) and own[0].is_visible("Mon 8 Mar, 14:10")

    expect spreadsheet(tab)[1..].map(line => line.split(',').list()[7..9].join(", "))
      == ["Provisional, No", "Provisional, No", "Provisional, No"]
  })
}

test "a minute's overrun by the claimant alone does so too, and only it is asked" with test_tabs {
  play(() => {
    case = ready_hearing()
    case.record("Ana", part_heard(8, "13:00", 31, 100))
    tab = case.open(case.mei, "timetable")
    expect windows(tab) == [
      "Ana: Resumes Mon 8 Mar, 14:00, Part-heard Provisional",
      "Ben: Mon 8 Mar, 14:00 to 14:20, Provisional",
      "Cho: Mon 8 Mar, 14:45 to 15:50, Provisional",
    ]
    expect to_do(tab) == ["Say how much longer the claimant needs with Ana"]
    expect tab.texts(css(".stats dd")) == [
      "10h", "over 2 days", "3h sat so far", "5h 25m", "4h 35m to spare", "8h 10m",
      "1h 50m to spare", "0 of 3", "0 flagged", "1 part-heard",
    ]

    tab.click("Table")
    expect tab.texts(css(".released"))[0] == "Mon 8 Mar, 14:20"
  })
}

type Settling = answered | corrected | released

test "an answer, a correction or a release makes the later witnesses clear again" with test_tabs {
  settling = each(Settling.all)
  play(() => {
    case = ana_part_heard()
    (own, tab) = (own_screens(case), case.open(case.clara, "timetable"))
    match settling {
      :answered => case.answer(:respondent, "Ana", 0, 0)
      :corrected => case.record("Ana", part_heard(8, "13:00", 20, 120))
      :released => case.record("Ana", released(8, "14:05", 20, 135))
    }

    expect statuses(tab)
      == [if settling is :released { "Released" } else { "Part-heard" }, "Clear", "Clear"]
    expect statuses(own[1]) == ["Clear"] and not own.any(it => it.is_visible(warning))
  })
}

test "a second overrun makes them provisional again, and a flagged witness is warned too"
    with test_tabs {
  play(() => {
    case = ana_part_heard()
    (own, tab) = (own_screens(case), case.open(case.clara, "timetable"))
    case.answer(:respondent, "Ana", 20, 45)
    expect statuses(tab) == ["Part-heard", "May have to leave part-heard", "Clear"]
    expect not own.any(it => it.is_visible(warning))

    case.record("Ana", part_heard(8, "15:00", 20, 180))
    expect statuses(tab)
      == ["Part-heard", "Provisional", "May have to leave part-heard", "Provisional"]
    expect statuses(own[1]) == ["May have to leave part-heard"]
    expect own.all(it => it.is_visible(warning))
  })
}
