// These read back the timetable screen. cast.tests has the estimates that the answers come from.
import test_tabs { BrowserTab, css }
import server/scenarios { becomes_true, kill, start }
import ../share/samples { clock_time, march, released }
import ../share/stay { Stay }
import ./account { joined }
import ./cast {
  ana_released, cho_part_heard, clear_hearing, details, empty_hearing, estimated_hearing,
  ready_hearing, three_witnesses,
}
import ./hearings
import ./main { play }
import ./screens { spreadsheet }

with scenarios

test "the timetable has each witness's window, and still does after a restart" with test_tabs {
  play(() => {
    case = estimated_hearing()
    case.make_available("Ana", [8])
    case.make_available("Cho", [8])
    kill()
    start([])

    tab = case.open(case.clara, "timetable")
    tab.click("Table")
    expect tab.texts(css(".length")) == ["1h 10m to 2h 30m", "45m to 1h 30m", "1h 40m to 3h 20m"]
    expect tab.texts(css(".earliest"))
      == ["Mon 8 Mar, 10:00", "Mon 8 Mar, 11:10", "Mon 8 Mar, 11:55"]
    expect tab.texts(css(".latest")) == ["Mon 8 Mar, 10:00", "Mon 8 Mar, 12:30", "Mon 8 Mar, 15:00"]
    expect tab.texts(css(".released"))
      == ["Mon 8 Mar, 12:30", "Mon 8 Mar, 15:00", "Tue 9 Mar, 12:20"]
    expect tab.texts(css("td .badge"))
      == ["Clear", "Awaiting available days", "May have to leave part-heard"]
    expect tab.texts(css(".stats dd")) == [
      "10h", "over 2 days", "3h 35m", "6h 25m to spare", "7h 20m", "2h 40m to spare", "1 of 3",
      "1 flagged",
    ]
  })
}

test "one side's longer estimate flags the other's witness, on a screen that's already open"
    with test_tabs {
  play(() => {
    case = estimated_hearing()
    case.make_available("Ben", [8])
    case.allow(5, 8)
    tab = case.open(case.clara, "timetable")
    expect tab.count(css(".flags")) == 0

    case.estimate(:respondent, "Ana", 60, 285)
    expect becomes_true(15s, () => tab.texts(css(".flags strong")) == ["Ben", "Cho"])
    expect tab.texts(css(".flags .reason")) == [
      "Leaves after Mon 8 Mar, but might not be called until Tue 9 Mar, 10:15.",
      "The last sitting could end before their evidence does.",
    ]
    expect tab.is_visible("5m too long")
  })
}

test "each flag gives the day or the time that's at stake" with test_tabs {
  play(() => {
    case = estimated_hearing()
    case.make_available("Ana", [9])
    case.make_available("Ben", [5])
    case.make_available("Cho", [8])
    expect case.open(case.mei, "timetable").texts(css(".flags .reason")) == [
      "Could be needed on Mon 8 Mar, but isn't available then.",
      "Leaves after Fri 5 Mar, but can't be called until Mon 8 Mar, 11:10.",
      "Leaves after Mon 8 Mar, but might not be released until Tue 9 Mar, 12:20.",
    ]
  })
}

test "a flag follows the very minute of leaving, and a move is only suggested if it would lift it"
    with test_tabs {
  (leaves, flag, reason, can_be_lifted) = each(
    (
      "12:30",
      "May be called after flying home",
      "might not be called until Mon 8 Mar, 12:30",
      true,
    ),
    ("12:31", "May have to leave part-heard", "might not be released until Mon 8 Mar, 15:00", true),
    ("11:10", "Called after flying home", "can't be called until Mon 8 Mar, 11:10", false),
  )

  play(() => {
    case = ready_hearing()
    case.set_stay("Ben", Stay { days: [march(8)], leaves_at: clock_time(leaves) })
    tab = case.open(case.mei, "timetable")
    expect tab.texts(css(".flags :is(strong, .badge, .reason)"))
      == ["Ben", flag, "Leaves on Mon 8 Mar at {leaves}, but {reason}."]
    remedy = "Calling them before Ana would lift this, and raise no other flag."
    expect tab.texts(css(".remedy")).join("") == if can_be_lifted { remedy } else { "" }
  })
}

test "a new hearing tells its secretary what to do" with test_tabs {
  play(() => {
    mei = joined("mei")
    tab = mei.open_tab("/hearings/{mei.send(Server.hearings.open(details))}/timetable")
    expect tab.texts(css(".to-do a")) == [
      "Set the sitting hours", "List the witnesses", "Give each side its allowance",
      "Add the claimant's team", "Add the respondent's team",
    ]
  })
}

test "nobody is clear while an estimate before theirs is missing, and its team is named"
    with test_tabs {
  play(() => {
    case = estimated_hearing()
    for name in ["Ana", "Cho"] { case.make_available(name, [8, 9]) }
    case.estimate(:respondent, "Ben", none, none)
    tab = case.open(case.ravi, "timetable")
    tab.click("Table")
    expect tab.texts(css("td .badge")) == ["Clear", "Awaiting available days", "Provisional"]
    expect tab.texts(css(".to-do p")) == [
      "Give available days for 1 of the claimant's witnesses",
      "Enter the respondent's estimates for 1 witness",
    ]
    expect tab.count(css(".to-do a")) == 1
  })
}

// Where one of Cho's bars starts and how wide it is.
fn bar(tab: BrowserTab, kind: Str) -> Text? {
  tab.attribute(css(".chart-row.respondent .{kind}"), "style")
}

test "the chart draws a window to scale, and marks the part for which its witness is away"
    with test_tabs {
  play(() => {
    case = estimated_hearing()
    case.estimate(:claimant, "Ana", 15, 30)
    case.estimate(:claimant, "Cho", 80, 150)
    case.make_available("Cho", [8])

    // Of 600 minutes, Cho is called from 120 to 240, leaves at 300, and is released by 450.
    tab = case.open(case.ravi, "timetable")
    expect tab.texts(css(".day-name")) == ["Mon 8 Mar", "Tue 9 Mar"]
    expect bar(tab, "called") == "left: 20%; width: 20%;"
    expect bar(tab, "questioned") == "left: 20%; width: 55%;"
    expect bar(tab, "absent") == "left: 50%; width: 50%;"
    expect bar(tab, "clash") == "left: 50%; width: 25%;"
    expect tab.texts(css(".window p"))
      == ["Mon 8 Mar, 10:00", "Mon 8 Mar, 11:15 to 12:30", "Mon 8 Mar, 12:00 to 15:00"]
  })
}

test "the spreadsheet has each witness's window and estimates" with test_tabs {
  play(() => {
    case = estimated_hearing()
    case.make_available("Cho", [8])
    tab = case.open(case.clara, "timetable")
    lines = spreadsheet(tab)
    expect lines.size == 4 and tab.downloads()[0].name == "Meridian v Halden.csv"
    expect lines[3]
      == "3,Cho,Respondent,2027-03-08 11:55,2027-03-08 15:00,2027-03-09 12:20,"
        + "Mon 8 Mar,May have to leave part-heard,Yes,80,140,20,60"
  })
}

test "the spreadsheet says what isn't known yet" with test_tabs {
  play(() => {
    case = empty_hearing()
    case.list("Ana", :claimant)
    expect spreadsheet(case.open(case.mei, "timetable"))[1..] == [
      "1,Ana,Claimant,Not known yet,Not known yet,Not known yet,No days given,Awaiting sitting days,No,,,,",
    ]
  })
}

test "the chart runs on past the last sitting if the evidence could" with test_tabs {
  play(() => {
    case = estimated_hearing()
    case.allow(5, 12)
    case.estimate(:respondent, "Ana", 60, 480)  // That makes 800 minutes in all.
    tab = case.open(case.mei, "timetable")
    expect bar(tab, "overrun") == "left: 75%; width: 25%;"
    expect tab.texts(css(".window p"))[1..]
      == ["Mon 8 Mar, 11:10 to Tue 9 Mar, 14:30", "Mon 8 Mar, 11:55 at the earliest"]
    expect tab.texts(css(".flags .reason")) == ["The last sitting could end before they're called."]
  })
}

test "every screen says that time has run out, or a witness is away, just when that's known"
    with test_tabs {
  (has_sittings, has_estimate, has_days) = (each(false, true), each(false, true), each(false, true))
  play(() => {
    case = three_witnesses()
    _ = case.ravi.send(case.sharing("Cho", "cho"))
    case.allow(10, 10)
    if has_sittings { case.add_days(8, through: 9) }

    if has_estimate { case.estimate(:claimant, "Ana", 600, 600) }
    if has_days { case.make_available("Cho", [8]) }

    card = joined("cho").open_tab("/")
    var shown: List<Text> = [card.screen()]
    tab = case.open(case.clara, "timetable")
    shown.push(spreadsheet(tab).join("\n"))
    for link in ["Chart", "Table", "Estimates", "Witness order"] {
      tab.click(link)
      shown.push(tab.screen())
    }

    for text in shown {
      has_run_out = text.contains("No sitting time left") or text.contains("After the last sitting")
      expect has_run_out == (has_sittings and has_estimate)
    }

    tab.click("Availability")
    for marked in [
      tab.count(css(".day-strip .mark-off")),
      card.count(css(".day-strip .mark-off")),
    ] {
      expect (marked > 0) == (has_sittings and has_days)
    }
  })
}

// Counts the marks that take their color from the claimant, from the respondent, and from neither.
fn by_color(tab: BrowserTab, within: Str, mark: Str) -> List<Int> {
  sided = ["claimant", "respondent"].map(side => {
    tab.count(css("{within} .{mark}:is(.{side}, .{side} *)"))
  })

  sided + [tab.count(css("{within} .{mark}")) - sided.sum()]
}

test "every key has each mark in just the colors in which it's drawn" with test_tabs {
  play(() => {
    case = clear_hearing()
    case.make_available("Cho", [8, 9, 10])
    case.add_days(10)
    strip = ["mark-needed", "mark-spare"]
    for (tab, drawing, marks) in [
      (case.open(case.mei, "timetable"), ".track", ["called", "questioned"]),
      (case.open(case.clara, "availability"), ".day-strip", strip),
      (joined("ben").open_tab("/"), ".day-strip", strip),
    ] {
      for mark in marks {
        drawn = by_color(tab, drawing, mark).map(count => count > 0)
        expect drawn.has(true) and by_color(tab, ".key", mark).map(count => count > 0) == drawn
      }
    }

    // A day gets its color from the side's class around it.
    availability = case.open(case.mei, "availability")
    expect by_color(availability, ".day-strip", "mark-needed") == [2, 2, 0]
    expect by_color(availability, ".key", "mark-needed") == [1, 1, 0]
  })
}

// ## Once time is recorded

test "the chart, the table and the totals count on from a release" with test_tabs {
  play(() => {
    case = ana_released()
    tab = case.open(case.clara, "timetable")
    expect tab.texts(css(".window p"))
      == ["Released Mon 8 Mar, 11:45", "Mon 8 Mar, 11:45", "Mon 8 Mar, 12:30 to 14:15"]
    expect tab.texts(css(".window .badge")) == ["Released", "Clear", "Clear"]
    expect tab.attribute(css(".track .heard"), "style") == "left: 0%; width: 17.5%;"
    expect bar(tab, "called") == "left: 25%; width: 7.5%;"
    expect tab.count(css(".track .called")) == 2
    expect by_color(tab, ".key", "heard") == [1, 0, 0]
    expect tab.texts(css(".stats dd")) == [
      "10h", "over 2 days", "1h 45m sat so far", "4h 10m", "5h 50m to spare", "6h 35m",
      "3h 25m to spare", "2 of 2", "0 flagged", "1 more released",
    ]

    tab.click("Table")
    expect tab.texts(css(".length")) == ["Took 1h 25m", "45m to 1h 30m", "1h 40m to 3h 20m"]
    expect tab.texts(css(".latest")) == ["–", "Mon 8 Mar, 11:45", "Mon 8 Mar, 14:15"]
    expect tab.texts(css(".released"))
      == ["Mon 8 Mar, 11:45", "Mon 8 Mar, 14:15", "Tue 9 Mar, 11:35"]
    for link in ["Estimates", "Availability", "Witness order"] {
      tab.click(link)
      expect tab.is_visible("Released Mon 8 Mar, 11:45")
    }
  })
}

test "a late release flags a witness who was clear" with test_tabs {
  play(() => {
    case = ready_hearing()
    case.record("Ana", released(8, "15:00", 10, 225))
    tab = case.open(case.clara, "timetable")
    expect tab.texts(css(".window p"))[1..]
      == ["Mon 8 Mar, 15:00", "Mon 8 Mar, 15:45 to Tue 9 Mar, 10:30"]
    expect tab.texts(css(".window .badge")) == ["Released", "May have to leave part-heard", "Clear"]
  })
}

test "a part-heard witness resumes at the next sitting, and is flagged as if called then"
    with test_tabs {
  play(() => {
    case = cho_part_heard()
    tab = case.open(case.mei, "timetable")
    expect tab.texts(css(".window p"))[2..]
      == ["Resumes Tue 9 Mar, 10:00", "Tue 9 Mar, 10:20 to 11:55"]
    tab.click("Table")
    expect tab.texts(css(".length"))[2] == "20m to 1h 55m more"
    expect tab.texts(css(".released"))[2] == "Tue 9 Mar, 11:55"
    expect tab.texts(css("td .standing .badge"))[2..] == ["Part-heard", "Awaiting available days"]

    case.make_available("Cho", [8])
    tab.reload()
    expect tab.texts(css(".flags .badge")) == ["Part-heard", "Called after flying home"]
    expect tab.count(css(".remedy")) == 0
  })
}

test "the spreadsheet has what's recorded, and what's still to come" with test_tabs {
  play(() => {
    case = cho_part_heard()
    tab = case.open(case.clara, "timetable")
    lines = spreadsheet(tab)
    expect lines[0].ends_with("Claimant used (min),Respondent used (min),Tribunal used (min)")
    expect lines[2..] == [
      "2,Ben,Claimant,,,2027-03-08 14:10,Mon 8 Mar,Released,,15,60,30,30,Released,2027-03-08 14:10,50,30,5",
      "3,Cho,Respondent,2027-03-09 10:00,2027-03-09 10:00,2027-03-09 11:55,Mon 8 Mar to Tue 9 Mar,"
        + "Part-heard,Yes,80,140,20,60,Part-heard,2027-03-08 16:00,60,25,25",
      "4,Dev,Claimant,2027-03-09 10:20,2027-03-09 11:55,2027-03-09 11:55,No days given,"
        + "Awaiting available days,No,,,,,,,,,",
    ]
  })
}

test "nothing is awaited once everyone is released, even as the last sitting ends" with test_tabs {
  play(() => {
    case = three_witnesses()
    case.add_days(8)
    case.allow(5, 5)
    for name in ["Ana", "Ben", "Cho"] { case.record(name, released(8, "16:00", 0, 0)) }
    tab = case.open(case.clara, "timetable")
    expect tab.count(css(".to-do, .flags, .overrun, .called")) == 0
    for link in ["Table", "Estimates", "Availability", "Witness order"] {
      tab.click(link)
      expect ["Awaiting", "Provisional", "still to enter", "No sitting time"].all(
        it => not tab.screen().contains(it)
      )
    }
  })
}
