import test_tabs { css }
import server/scenarios
import ../share/samples { clock_time, march }
import ./cast { estimated_hearing }
import ./main { play }

with scenarios

test "a team gives a witness's days, and each change moves their flag" with test_tabs {
  play(() => {
    case = estimated_hearing()
    tab = case.open(case.ravi, "availability")
    expect tab.texts(css(".witness strong")) == ["Cho", "Ana", "Ben"]
    expect tab.texts(css(".stay .badge"))[0] == "Awaiting available days"

    // Cho is called on Monday from 11:55 to 15:00, and may go on until 12:20 on Tuesday.
    tab.click("Set days for Cho")
    tab.click("Mon 8 Mar")
    tab.click("Save")
    expect tab.texts(css(".stay .badge"))[0] == "May have to leave part-heard"
    expect tab.texts(css(".stay .mark-clash")) == ["Tue 9"]

    tab.click("Set days for Cho")
    tab.type("Has to leave by", "15:00")
    tab.type("Note", "SQ608")
    tab.click("Save")
    expect tab.texts(css(".stay .badge"))[0] == "May be called after flying home"
    expect tab.texts(css(".stay .mark-clash")) == ["Mon 8", "Tue 9"]

    tab.click("Set days for Cho")
    tab.click("Tick every day")
    tab.click("Save")
    expect tab.texts(css(".stay .badge"))[0] == "Clear"
    expect tab.texts(css(".stay-days"))[0]
      == "Available Mon 8 Mar to Tue 9 Mar, leaving by 15:00 · SQ608"
    expect tab.texts(css(".stay .mark-needed")) == ["Mon 8", "Tue 9", "Mon 8", "Mon 8"]
  })
}

test "only a witness's own side can give their days" with test_tabs {
  play(() => {
    case = estimated_hearing()
    saving = case.setting_stay("Ana", Stay { days: [march(8)] })
    for other in [case.ravi, case.mei] {
      expect not case.open(other, "availability").is_visible("Set days for Ana")
      expect other.send(saving) fails e and e.message == "Only the claimant's team can do that."
    }
  })
}

test "a time of leaving needs a day, and a colleague's days aren't overwritten unseen" {
  play(() => {
    case = estimated_hearing()
    expect case.set_stay("Ana", Stay { leaves_at: clock_time("12:00") }) fails e
      and e.message == "Tick the day on which they leave, or clear the time."

    late = case.setting_stay("Ana", Stay { days: [march(9)] })
    case.make_available("Ana", [8])
    expect case.clara.send(late) fails e and e.code == "changed_elsewhere"
  })
}

test "a day that's no longer a sitting day can still be unticked" with test_tabs {
  play(() => {
    case = estimated_hearing()
    case.make_available("Ana", [8, 9])
    case.remove_day(9)

    tab = case.open(case.clara, "availability")
    tab.click("Set days for Ana")
    tab.click("Tue 9 Mar (not sitting)")
    tab.click("Save")
    expect tab.texts(css(".stay-days"))[0] == "Available Mon 8 Mar"
  })
}

test "a day on which a witness is available but not needed is marked as spare" with test_tabs {
  play(() => {
    case = estimated_hearing()
    for name in ["Ana", "Ben"] { case.make_available(name, [8, 9]) }
    tab = case.open(case.mei, "availability")
    expect tab.texts(css(".stay .mark-spare")) == ["Tue 9", "Tue 9"]
  })
}

test "ticking every day doesn't bring a witness's flight forward" with test_tabs {
  play(() => {
    case = estimated_hearing()
    case.set_stay("Cho", Stay { days: [march(9), march(10)], leaves_at: clock_time("10:00") })

    tab = case.open(case.ravi, "availability")
    for button in ["Set days for Cho", "Tick every day", "Save"] { tab.click(button) }
    expect tab.texts(css(".stay-days"))[0] == "Available Mon 8 Mar to Wed 10 Mar, leaving by 10:00"
    expect tab.texts(css(".stay .badge"))[0] == "Clear"
  })
}

// The tribunal sits on the 8th and the 9th.
type DayOfMarch = Int where 7 <= it <= 10
type Press = tick_every_day | flip(DayOfMarch)

test "the form changes only the days that the team asks it to" (
  given: [DayOfMarch; 3],
  presses: [Press; 3],
) with test_tabs {
  set_time_limit(2m)
  play(() => {
    case = estimated_hearing()
    case.make_available("Cho", Set.of(given.map(day => Int(day))).keys())
    tab = case.open(case.ravi, "availability")
    tab.click("Set days for Cho")

    var wanted = Set.of(given.map(day => march(day)))
    for press in presses {
      match press {
        :tick_every_day => {
          tab.click("Tick every day")
          for day in [8, 9] { _ = wanted.add(march(day)) }
        }
        :flip(day) if day is 8 | 9 or given.has(day) => {
          tab.click(css("input[value='{march(day)}']"))
          if not wanted.add(march(day)) { _ = wanted.swap_remove(march(day)) }
        }
        :flip(_) => {}
      }
    }

    tab.click("Save")
    expect case.stay("Cho").days.sorted() == wanted.keys().sorted()
  })
}

test "a witness isn't shown as unavailable before their side has given any days" with test_tabs {
  play(() => {
    case = estimated_hearing()
    case.make_available("Ana", [8])
    tab = case.open(case.mei, "availability")

    // Neither Ana nor Ben is needed on Tuesday, but only Ana is known to be away then.
    expect tab.texts(css(".stay .mark-off")) == ["Tue 9"]
    expect tab.attribute(css(".stay .mark-unknown"), "aria-label") == "Tue 9 Mar: Not known yet"

    // Cho has no days either, and is still marked on the two that could be needed.
    expect tab.texts(css(".respondent .stay .mark-needed")) == ["Mon 8", "Tue 9"]
  })
}
