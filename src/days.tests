import test_tabs { css }
import server/scenarios { wait }
import ../share/samples { five_hours, march, session }
import ./cast { empty_hearing }
import ./main { play }

with scenarios

pub fn weekdays(first: time.Date, last: time.Date?) -> NewDays {
  NewDays { first, last, sits_at_weekends: false, sessions: five_hours() }
}

test "the secretary adds days around a weekend, shortens one and removes another" with test_tabs {
  play(() => {
    case = empty_hearing()
    tab = case.open(case.mei, "days")
    tab.click("Add days")
    tab.type("First day", "2027-03-11")
    tab.type("Last day", "2027-03-15")
    tab.click("Add")
    expect tab.texts(css("li strong")) == ["Thu 11 Mar 2027", "Fri 12 Mar 2027", "Mon 15 Mar 2027"]

    tab.click("Edit Fri 12 Mar")
    tab.click("Remove session 2")
    tab.type("Session 3 ends", "16:00")
    tab.click("Save")
    tab.click("Remove Thu 11 Mar")
    tab.click("Remove")
    expect tab.texts(css("li small"))[0] == "09:30–11:00, 14:00–15:30, 15:45–16:00"
    expect tab.texts(css("li .number")) == ["3h 15m", "6h"]
    expect tab.is_visible("9h 15m for witnesses, over 2 days.")
  })
}

test "sessions that overlap or run backward are explained" with test_tabs {
  play(() => {
    case = empty_hearing()
    tab = case.open(case.mei, "days")
    tab.click("Add days")
    tab.type("First day", "2027-03-08")
    tab.type("Session 1 ends", "09:30")
    tab.click("Add")
    expect tab.has_text(css("dialog"), "A session has to end after it starts.")
    tab.type("Session 1 ends", "11:16")
    tab.click("Add")
    expect tab.has_text(css("dialog"), "no earlier than the one before it ends")
    expect case.plan().hearing.days.is_empty()
  })
}

test "days are kept in order, and dates that make no sense are refused" {
  play(() => {
    case = empty_hearing()
    for day in [10, 8] { case.add_days(day) }

    for (wanted, reason) in [
      (weekdays(march(9), march(10)), "Wed 10 Mar is already a sitting day."),
      (weekdays(march(12), march(11)), "The last day can't be before the first."),
      (weekdays(march(13), march(14)), "That's a weekend."),
      (weekdays(march(11), march(11).plus_days(140)), "A hearing can have up to 100"),
      (weekdays(march(11), time.Date.of(9999, 3, 12)), "A hearing can have up to 100"),
    ] {
      expect case.mei.send(Server.days.add(case.id, wanted)) fails e
        and e.message.starts_with(reason)
    }

    expect case.plan().hearing.days.map(day => day.date) == [march(8), march(10)]
  })
}

test "a day that has passed in Singapore can't be added, but its hours can be corrected" {
  play(() => {
    case = empty_hearing()
    case.add_days(1)
    wait(31h)  // It's still the 2nd in UTC.
    expect case.add_days(2) fails e
      and e.message == "Tue 2 Mar 2027 has already passed in Singapore."

    sat_late: Sessions = [session("10:00", "19:00")]
    case.set_hours(1, sat_late)
    expect case.plan().hearing.days[0].sessions == sat_late
  })
}

test "a team sees the sitting hours, but can't change them" with test_tabs {
  play(() => {
    case = empty_hearing()
    case.add_days(8)
    tab = case.open(case.ravi, "days")
    expect tab.is_visible("10:00–13:00, 14:00–16:00") and tab.count(css("main button")) == 0

    monday = SittingDay { date: march(8), sessions: five_hours() }
    shorter = Edit<Sessions>.of(five_hours(), [session("10:00", "11:00")])
    expect case.ravi.send(Server.days.add(case.id, weekdays(march(9), none))) fails e
      and e.kind is :forbidden
    expect case.ravi.send(Server.days.set_hours(case.id, march(8), shorter)) fails e
      and e.kind is :forbidden
    expect case.ravi.send(Server.days.remove(case.id, Seen.of(monday))) fails e
      and e.kind is :forbidden
  })
}
