// Follows the example in README.md, step by step.
import test_tabs { BrowserTab, css, open_tab }
import server/scenarios
import ./account { join_by_form }
import ./main { play }
import ./screens { windows }

with scenarios

// Presses the button that opens a form, fills that in, and presses the one that sends it.
fn send_form(tab: BrowserTab, opener: Str, fields: [(Str, Str)], sender: Str) {
  tab.click(opener)
  for (label, text) in fields { tab.type(label, text) }
  tab.click(sender)
}

test "README.md's example goes from an empty server to one flagged witness" with test_tabs {
  play(() => {
    mei = open_tab("/")
    join_by_form(mei, "mei")
    parties: [(Str, Str)] = [("Claimant", "Meridian"), ("Respondent", "Halden")]
    send_form(mei, "New hearing", parties, "Open the hearing")
    mei.click("Sitting hours")
    send_form(mei, "Add days", [("First day", "2027-03-08")], "Add")
    mei.click("Witness order")
    for name in ["Ana", "Ben"] {
      send_form(mei, "Add a witness", [("Name", name), ("Called by", "Claimant")], "Add")
    }

    mei.click("Estimates")
    send_form(mei, "Set allowances", [("Claimant's hours", "2")], "Save")
    mei.click("Participants")
    seat: [(Str, Str)] = [
      ("Name", "Clara"), ("Email", "clara@example.com"), ("Role", "Claimant's team"),
    ]
    send_form(mei, "Add a person", seat, "Add")

    clara = open_tab("/", browser: "private")
    join_by_form(clara, "clara")
    clara.click("Meridian v Halden")
    minutes: [(Str, Str)] = [
      ("Shortest for Ana", "30"), ("Longest for Ana", "60"),
      ("Shortest for Ben", "15"), ("Longest for Ben", "30"),
    ]
    send_form(clara, "Estimates", minutes, "Save estimates")
    for button in ["Availability", "Set days for Ben", "Mon 8 Mar"] { clara.click(button) }
    clara.type("Has to leave by", "10:15")
    for button in ["Save", "Timetable"] { clara.click(button) }

    expect windows(clara)[1] == "Ben: Mon 8 Mar, 10:00 to 10:30, May be called after flying home"
    expect clara.texts(css(".flags strong")) == ["Ben"]
    expect clara.is_visible("Calling them before Ana would lift this, and raise no other flag.")
    expect clara.is_visible("Enter the respondent's estimates for 2 witnesses")
  })
}
