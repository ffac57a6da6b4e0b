// These start from cast.tests's `ready_hearing`. Minutes are the claimant's, then the
// respondent's.
import tasks
import test_tabs { BrowserTab, css }
import server/scenarios { becomes_true, kill, start, wait }
import ../share/calendar { Calendar }
import ../share/samples { march, part_heard, released, session }
import ../share/timekeeping
import ./account { joined }
import ./cast { Cast, ana_released, cho_part_heard, ready_hearing }
import ./main { play }
import ./screens { spreadsheet, windows }

with scenarios

fn tribunal_time(case: Cast) -> Int {
  listed = case.plan().hearing
  timekeeping.tribunal_total(Calendar(listed.days), listed.witnesses)
}

test "recording, correcting and taking back each go in the record, and change nothing else" {
  play(() => {
    case = ready_hearing()
    (before, earlier) = (case.plan(), case.entries())
    case.record("Ana", part_heard(8, "11:00", 15, 30))
    for _ in 0..2 { case.record("Ana", released(8, "11:45", 15, 70)) }
    case.record("Ana", released(8, "11:50", 16, 70))
    kill()
    start([])

    var expected = copy before
    expected.hearing.witnesses[0].timing = released(8, "11:50", 16, 70)
    expect case.plan() == expected
    case.take_back("Ana")
    expect case.plan() == before
    expect case.entries()
      == [
        "Took back that Ana was released at Mon 8 Mar, 11:50, with 16 min for the claimant and 70 min for the respondent.",
        "Corrected Ana to released at Mon 8 Mar, 11:50, with 16 min for the claimant and 70 min for the respondent.",
        "Recorded Ana as released at Mon 8 Mar, 11:45, with 15 min for the claimant and 70 min for the respondent.",
        "Recorded Ana as part-heard at Mon 8 Mar, 11:00, with 15 min for the claimant and 30 min for the respondent.",
      ] + earlier
  })
}

test "figures that don't fit are refused, and so is anyone but the secretary" with test_tabs {
  play(() => {
    case = ready_hearing()
    case.seat("judge", :arbitrator)
    before = (case.plan(), case.entries())
    for (name, given, reason) in [
      (
        "Ana",
        released(8, "13:30", 15, 70),
        "Ana's time, Mon 8 Mar, 13:30, wouldn't be in a session",
      ),
      ("Ana", released(8, "11:00", 30, 31), "Ana's 61 min wouldn't fit in the 60 min"),
      ("Ben", released(8, "11:00", 0, 0), "Ben can't have recorded time unless Ana"),
    ] {
      expect case.record(name, given) fails e and e.message.starts_with(reason)
    }

    recording = case.recording("Ana", released(8, "13:00", 30, 150))
    for other in [case.clara, case.ravi, joined("judge")] {
      expect other.send(recording) fails e and e.kind is :forbidden
    }

    expect joined("ana").send(recording) fails e and e.kind is :not_found
    expect (case.plan(), case.entries()) == before

    _ = case.mei.send(recording)
    expect windows(case.open(case.mei, "timetable"))[1] == "Ben: Mon 8 Mar, 14:00, Clear"
    taking_back = Server.timings.take_back(case.id, Seen.of(case.witness("Ana")))
    expect case.clara.send(taking_back) fails e and e.kind is :forbidden
  })
}

test "only the last witness can be part-heard or taken back, but anyone can be corrected" {
  play(() => {
    case = cho_part_heard()
    expect case.record("Dev", released(9, "11:00", 0, 0)) fails e
      and e.message.starts_with("Dev can't have recorded time unless Cho")
    expect case.take_back("Ben") fails e
      and e.message.starts_with("Cho can't have recorded time unless Ben")
    expect case.record("Ben", part_heard(8, "14:10", 50, 30)) fails e
      and e.message.starts_with("Cho can't have recorded time unless Ben")
    expect case.record("Ana", released(8, "11:51", 15, 70)) fails e
      and e.message.starts_with("Ben's 80 min wouldn't fit in the 79 min")

    expect tribunal_time(case) == 50
    case.record("Ana", released(8, "11:50", 15, 70))
    expect tribunal_time(case) == 50
  })
}

test "nobody with recorded time is moved, removed, replaced or overtaken" {
  name = each("Ana", "Cho")
  play(() => {
    case = cho_part_heard()
    (id, before, heard, dev) = (case.id, case.plan(), case.witness(name), case.witness("Dev"))
    for reply in [
      case.mei.post_call(Server.witnesses.move(id, heard.id, none)),
      case.mei.post_call(Server.witnesses.remove(id, Seen.of(heard))),
      case.mei.post_call(case.renaming(name, "Eve", :substitute)),
      case.mei.post_call(Server.witnesses.move(id, dev.id, heard.id)),
    ] {
      expect reply.status() == 400 and reply.contains("{name} has recorded time")
    }

    expect case.plan() == before

    // A name can be corrected, and someone can be recalled.
    _ = case.mei.send(case.renaming(name, "Anna", :same_person))
    expect case.witness("Anna").timing == heard.timing
    case.list("Ben", :claimant)
    case.mei.send(Server.witnesses.move(id, dev.id, none))
    expect case.plan().hearing.witnesses[3..].map(it => it.profile.name) == ["Ben", "Dev"]
  })
}

fn set_monday_morning(case: Cast, starts: Str, ends: Str) {
  case.set_hours(8, [session(starts, ends), session("14:00", "16:00")])
}

test "the sittings can only change so that recorded figures still fit" with test_tabs {
  play(() => {
    case = ana_released()
    outside = "Ana's time, Mon 8 Mar, 11:45, wouldn't be in a session."
    expect case.remove_day(8) fails e and e.message == outside
    expect set_monday_morning(case, "10:00", "11:30") fails e and e.message == outside
    expect set_monday_morning(case, "10:21", "13:00") fails e
      and e.message.starts_with("Ana's 85 min wouldn't fit in the 84 min")

    set_monday_morning(case, "10:20", "13:00")
    expect tribunal_time(case) == 0
    expect windows(case.open(case.mei, "timetable")) == [
      "Ana: Released Mon 8 Mar, 11:45, Released",
      "Ben: Mon 8 Mar, 11:45, Clear",
      "Cho: Mon 8 Mar, 12:30 to 14:15, Clear",
    ]
  })
}

test "a late save or taking back doesn't undo another secretary's figures" {
  play(() => {
    case = ready_hearing()
    late_save = case.recording("Ana", released(8, "11:00", 5, 5))
    case.record("Ana", part_heard(8, "11:30", 15, 60))
    late_undo = Server.timings.take_back(case.id, Seen.of(case.witness("Ana")))
    case.record("Ana", released(8, "11:45", 15, 70))
    expect case.mei.post_call(late_save).contains("changed_elsewhere")
    expect case.mei.post_call(late_undo).contains("changed_elsewhere")
    expect case.witness("Ana").timing == released(8, "11:45", 15, 70)
  })
}

test "when secretaries record Ben, move Cho ahead and take back Ana at once, Ben's fits or fails" {
  play(() => {
    (case, sam) = (ana_released(), joined("sam"))
    case.seat("sam", :secretary)
    recording = case.recording("Ben", released(8, "14:10", 50, 30))
    moving = Server.witnesses.move(case.id, case.witness("Cho").id, case.witness("Ben").id)
    taking_back = Server.timings.take_back(case.id, Seen.of(case.witness("Ana")))
    simulate(only: [], () => {
      statuses = tasks.map_index(3, i => match i {
        0 => case.mei.post_call(recording).status()
        1 => sam.post_call(moving).status()
        else => sam.post_call(taking_back).status()
      })

      heard = case.plan().hearing.witnesses.filter(it => it.timing is not none)
      expect statuses == if heard.is_empty() { [400, 200, 200] } else { [200, 400, 400] }
      expect heard.is_empty() or heard.map(it => it.profile.name) == ["Ana", "Ben"]
    })
  })
}

// ## Through the page

fn fill_in(tab: BrowserTab, at: Str, claimant: Int, respondent: Int) {
  tab.type("Time", at)
  tab.type("By the claimant", "{claimant}")
  tab.type("By the respondent", "{respondent}")
}

fn figures(tab: BrowserTab) -> List<Text> {
  tab.texts(css(".witness-minutes td"))
    .filter(text => text.contains(" at ") or text.ends_with(" min"))
}

test "the secretary sees the tribunal's share and saves, and every seat sees the time used"
    with test_tabs {
  play(() => {
    (case, judge) = (ready_hearing(), joined("judge"))
    case.seat("judge", :arbitrator)
    (tab, earlier) = (case.open(case.mei, "timetable"), case.entries())
    others = [case.open(case.ravi, "timetable"), case.open(judge, "timetable")]
    expect others.all(it => not it.is_visible("Time used"))

    tab.click("Record time for Ana")
    fill_in(tab, "11:00", 15, 70)
    expect tab.has_text(css("dialog"), "Ana's 85 min wouldn't fit in the 60 min")
    tab.type("Time", "11:45")
    expect tab.is_visible("That leaves the tribunal 20 min of the 105 min sat.")
    tab.set_network(:lost_reply(1))
    tab.click("Save")
    expect becomes_true(45s, () => tab.is_visible("Record time for Ben"))
    expect case.entries().size == earlier.size + 1

    for other in others {
      expect becomes_true(15s, () => other.is_visible("The tribunal has used 20m."))
      expect other.texts(css(".allowance small")) == [
        "15m used · 4h 45m left of 5h · 3h 20m planned",
        "1h 10m used · 3h 50m left of 5h · 1h 30m planned",
      ]
      expect figures(other) == ["Released at Mon 8 Mar, 11:45", "15 min", "70 min", "20 min"]
      expect not other.is_visible("Record time for Ben")
        and not other.is_visible("Correct Ana's time")
    }
  })
}

test "the secretary carries on from part-heard, corrects an earlier witness and takes one back"
    with test_tabs {
  play(() => {
    case = ana_released()
    tab = case.open(case.mei, "timetable")
    tab.click("Record time for Ben")
    tab.click("Part-heard")
    fill_in(tab, "16:00", 50, 30)
    tab.click("Save")
    expect case.witness("Ben").timing == part_heard(8, "16:00", 50, 30)

    tab.click("Record time for Ben")
    expect tab.value("By the claimant") == "50" and tab.is_checked("Part-heard")
    tab.click("Released")
    tab.type("Day", "Tue 9 Mar")
    fill_in(tab, "10:10", 60, 30)
    tab.click("Save")
    tab.click("Correct Ana's time")
    tab.type("Time", "11:50")
    tab.click("Save")
    expect figures(tab) == [
      "Released at Mon 8 Mar, 11:50", "15 min", "70 min", "25 min",
      "Released at Tue 9 Mar, 10:10", "60 min", "30 min", "110 min",
    ]

    expect not tab.is_visible("Take back Ana's time")
    for name in ["Ben", "Ana"] {
      tab.click("Take back {name}'s time")
      tab.click("Take back")
    }

    expect tab.texts(css(".window p"))
      == ["Mon 8 Mar, 10:00", "Mon 8 Mar, 11:10 to 12:30", "Mon 8 Mar, 11:55 to 15:00"]
  })
}

test "a change to a part-heard witness is a correction, unless it moves their time on"
    with test_tabs {
  play(() => {
    case = ready_hearing()
    case.record("Ana", part_heard(8, "11:00", 20, 30))
    tab = case.open(case.mei, "timetable")
    for (field, typed, entry) in [
      ("By the respondent", "35", "Corrected Ana to part-heard at Mon 8 Mar, 11:00"),
      ("Time", "11:10", "Recorded Ana as part-heard at Mon 8 Mar, 11:10"),
    ] {
      tab.click("Correct Ana's time")
      tab.type(field, typed)
      tab.click("Save")
      expect case.entries()[0].starts_with(entry)
    }
  })
}

test "a release as the last sitting ends leaves the others no time, and Record time no day"
    with test_tabs {
  play(() => {
    case = ready_hearing()
    case.record("Ana", released(9, "16:00", 20, 130))
    tab = case.open(case.mei, "timetable")
    expect windows(tab)[1..] == [
      "Ben: No sitting time left, May not be reached",
      "Cho: No sitting time left, May not be reached",
    ]

    rows = spreadsheet(tab)[1..]
    too_late = "After the last sitting,".repeat(3)
    expect rows[0].ends_with(",20,130,450")
    expect rows[1].starts_with("2,Ben,Claimant,{too_late}")
    expect rows[2].starts_with("3,Cho,Respondent,{too_late}")

    tab.click("Record time for Ben")
    expect tab.is_checked("Released") and shown(tab) == ["", "", "", ""]
  })
}

test "the timetable says which side is over, even with no allowance" with test_tabs {
  play(() => {
    case = ready_hearing()
    case.record("Ana", released(8, "15:00", 10, 225))
    alerts = case.open(case.clara, "timetable").texts(css(".alert"))
    expect alerts.size == 1 and alerts[0].starts_with("The respondent is 15m over its allowance")

    for name in ["Ben", "Cho"] { case.estimate(:respondent, name, 0, 0) }
    case.take_back("Ana")
    case.estimate(:respondent, "Ana", 0, 0)
    case.allow(5, 0)
    case.record("Ana", released(8, "15:00", 10, 225))
    tab = case.open(case.clara, "timetable")
    expect tab.texts(css(".over > :is(strong, small)"))
      == ["3h 45m over", "3h 45m used · 0m left of 0m · 0m planned"]
  })
}

test "a form that was opened for Ben records nothing once Cho has been moved ahead" with test_tabs {
  is_stale = each(true, false)
  play(() => {
    (case, sam) = (ana_released(), joined("sam"))
    case.seat("sam", :secretary)
    tab = case.open(case.mei, "timetable")
    tab.click("Record time for Ben")
    fill_in(tab, "14:10", 50, 30)
    if is_stale {
      tab.set_network(:late_request(5s))
      tab.click("Save")
    }

    sam.send(Server.witnesses.move(case.id, case.witness("Cho").id, case.witness("Ben").id))
    wait(15s)
    if not is_stale { tab.click("Save") }
    expect tab.has_text(css("dialog .form-error"), "Ben can't have recorded time unless Cho")
    expect ["Ben", "Cho"].all(name => case.witness(name).timing is none)
  })
}

test "a form that's open when another secretary records the same witness doesn't save over them"
    with test_tabs {
  play(() => {
    case = ready_hearing()
    tab = case.open(case.mei, "timetable")
    tab.click("Record time for Ana")
    fill_in(tab, "11:50", 15, 70)
    case.record("Ana", released(8, "11:45", 15, 70))
    wait(15s)
    tab.click("Save")
    expect case.witness("Ana").timing == released(8, "11:45", 15, 70)
    tab.click("Keep mine")
    tab.click("Save")
    expect case.witness("Ana").timing == released(8, "11:50", 15, 70)
  })
}

test "a printout has the time used, without the secretary's buttons" with test_tabs {
  play(() => {
    case = cho_part_heard()
    tab = case.open(case.mei, "timetable")
    tab.set_printing(true)
    expect tab.is_visible("The tribunal has used 50m.")
      and tab.is_visible("Resumes Tue 9 Mar, 10:00")
    expect tab.is_visible("Part-heard at Mon 8 Mar, 16:00")
    expect not tab.is_visible("Record time for Cho") and not tab.is_visible("Take back Cho's time")
  })
}

// ## Carrying on with a part-heard witness

// Mei's timetable, once she has recorded Ana as part-heard with 20 and 40 minutes.
fn after_break(case: Cast, day: Int, at: Str) -> BrowserTab {
  case.record("Ana", part_heard(day, at, 20, 40))
  case.open(case.mei, "timetable")
}

fn shown(tab: BrowserTab) -> List<Text> {
  ["Day", "Time", "By the claimant", "By the respondent"].map(label => tab.value(label))
}

fn warnings(tab: BrowserTab) -> List<Text> { tab.texts(css("dialog .warning")) }

test "after a night's break, Record time opens on the new day, and Correct on the old"
    with test_tabs {
  play(() => {
    case = ready_hearing()
    tab = after_break(case, 8, "16:00")
    tab.click("Correct Ana's time")
    expect shown(tab) == ["2027-03-08", "16:00", "20", "40"]
    tab.click("Cancel")

    tab.click("Record time for Ana")
    expect shown(tab) == ["2027-03-09", "", "20", "40"] and tab.is_checked("Part-heard")
    tab.click("Released")
    tab.click("Save")
    expect tab.texts(css("dialog .field-error")) == ["This is required."]
    fill_in(tab, "12:00", 20, 90)
    expect warnings(tab).is_empty()
    tab.click("Save")
    expect case.witness("Ana").timing == released(9, "12:00", 20, 90)
    expect tab.texts(css(".window .badge"))[1] == "Called after flying home"
  })
}

test "Record time says that a time is before the recorded one, and still saves it" with test_tabs {
  play(() => {
    case = ready_hearing()
    tab = after_break(case, 8, "16:00")
    tab.click("Record time for Ana")
    tab.click("Released")
    tab.type("Day", "Mon 8 Mar")
    fill_in(tab, "12:00", 20, 90)
    expect warnings(tab)
      == ["This is before the recorded time, Mon 8 Mar, 16:00. Saving will correct that."]
    tab.click("Save")
    expect case.witness("Ana").timing == released(8, "12:00", 20, 90)
    expect case.entries()[0].starts_with("Corrected Ana to released at Mon 8 Mar, 12:00")
  })
}

// Both ends and the middle of each session, with the day on which a witness would resume from
// there. After the last, no sitting is left.
const breaks: [(Int, Str, Int)] = [
  (8, "11:00", 8), (8, "13:00", 8), (8, "14:00", 8), (8, "15:59", 8), (8, "16:00", 9),
  (9, "10:00", 9), (9, "13:00", 9), (9, "15:00", 9), (9, "16:00", 9),
]

test "wherever the break is, Record time opens where it ends, and never goes back unannounced"
    with test_tabs {
  (day, at, resumes) = each(breaks)
  play(() => {
    tab = after_break(ready_hearing(), day, at)
    tab.click("Record time for Ana")
    expect shown(tab) == ["{march(resumes)}", "", "20", "40"] and warnings(tab).is_empty()

    // It doesn't wait for the minutes before it says so.
    tab.type("By the claimant", "")
    for (typed_day, typed_at, _) in breaks {
      tab.type("Day", wording.day(march(typed_day)))
      tab.type("Time", typed_at)
      expect warnings(tab).any(it => it.contains("before the recorded time"))
        == ((typed_day, typed_at) < (day, at))
    }
  })
}

test "typing that's left in Correct doesn't come back in Record time" with test_tabs {
  play(() => {
    tab = after_break(ready_hearing(), 8, "16:00")
    tab.click("Correct Ana's time")
    tab.type("Time", "15:00")
    tab.reload()
    tab.click("Record time for Ana")
    expect shown(tab) == ["2027-03-09", "", "20", "40"]
  })
}

test "Record time stays on the new day when another secretary corrects the minutes" with test_tabs {
  has_begun = each(false, true)
  play(() => {
    case = ready_hearing()
    tab = after_break(case, 8, "16:00")
    tab.click("Record time for Ana")
    if has_begun { tab.type("Time", "12:00") }
    case.record("Ana", part_heard(8, "16:00", 25, 40))
    wait(15s)
    expect shown(tab) == ["2027-03-09", if has_begun { "12:00" } else { "" }, "25", "40"]

    tab.type("Time", "12:00")
    tab.click("Save")
    if has_begun {
      expect case.witness("Ana").timing == part_heard(8, "16:00", 25, 40)
      tab.click("Save")
    }

    expect case.witness("Ana").timing == part_heard(9, "12:00", 25, 40)
  })
}
