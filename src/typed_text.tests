// How the screens show whatever people type.
import calls { Edit }
import test_tabs { BrowserTab, css }
import server/scenarios
import ../share/hearing { Details }
import ../share/stay { Stay }
import ./account { joined }
import ./cast { Cast, ana_part_heard, details }
import ./hearings
import ./main { play }
import ./stays

with scenarios

const sections: [Str] = [
  "timetable", "estimates", "availability", "witnesses", "days", "participants", "record",
]

fn set_note(case: Cast, name: Str, note: Str) {
  witness = case.witness(name)
  former = case.plan().stay(witness)
  change = Edit.of(former, Stay { ..former, note })
  _ = case.team(witness.side).send(Server.stays.save(case.id, witness.id, change))
}

fn set_details(case: Cast, typed: Details) {
  _ = case.mei.send(Server.hearings.set_details(case.id, Edit.of(details, typed)))
}

// ## On a phone

const link = "https://meet.example.com/l/meetup-join/19%3ameeting_NjQ4ZWQ3MTAtYzE2Ny00ZDQ5LWI4ZTMtZDk1YjE0ZTc3OWQx%40thread.v2/0"

fn on_phone(tab: BrowserTab) -> BrowserTab {
  tab.resize(390, 800)
  tab
}

fn is_too_wide(tab: BrowserTab) -> Bool { tab.overflows_horizontally(css("html")) }

test "a link as the venue and in a note fits a phone" with test_tabs {
  set_time_limit(2m)
  play(() => {
    case = ana_part_heard()
    set_details(case, Details { ..details, venue: link })
    set_note(case, "Ben", link)
    _ = case.clara.send(case.sharing("Ben", "ben"))
    expect not is_too_wide(on_phone(joined("ben").open_tab("/")))

    tab = on_phone(case.ravi.open_tab("/"))
    expect not is_too_wide(tab)
    for section in sections {
      tab.visit("/hearings/{case.id}/{section}")
      expect not is_too_wide(tab)
    }

    tab.click("Timetable")
    tab.click("How much longer?")
    form = tab.bounding_box(css("dialog[open]"))
    expect form.x >= 0.0 and form.x + form.width <= 390.0
    expect form.y >= 0.0 and form.y + form.height <= 800.0
    expect not tab.overflows_horizontally(css("dialog[open]"))
  })
}
