// How the screens show whatever people type.
import calls { Edit, Seen }
import email { Email }
import test_tabs { BrowserTab, css }
import unicode
import server/scenarios { wait }
import ../share/hearing { Details, Profile }
import ../share/samples { part_heard }
import ./account { joined, signed_in }
import ./cast { Cast, ana_part_heard, details, email_of, ready_hearing }
import ./hearings
import ./main { play }
import ./participants
import ./witnesses

with scenarios

const sections: [Str] = [
  "timetable", "estimates", "availability", "witnesses", "days", "participants", "record",
]

// ## A tour of all that shows typed text

// The longest that an address can have before its @.
const long_login = "w".repeat(64)

// Every field is full of `filling`, after a letter that tells the witnesses apart. The first is
// part-heard with an overrun, and the last is flagged, with a move suggested. It returns the
// claimant's team as someone whose own name is like that, and who is also shown a window.
fn filled_hearing(filling: Str) -> Cast {
  remark = Text(filling.repeat(200 / filling.char_count()))
  [name, ana, ben, cho] = ["N", "A", "B", "C"].map(
    letter => Text(letter + filling.repeat(99 / filling.char_count()))
  ) else panic("there are four")

  case = Cast { ..ready_hearing(), clara: joined(long_login, called: name) }
  case.mei.send(Server.participants.add(case.id, name, email_of(long_login), :claimant_team))
  case.set_details(Details { claimant: name, respondent: name, reference: remark, venue: remark })
  for (was, now) in [("Ana", ana), ("Ben", ben), ("Cho", cho)] {
    typed = Profile { name: now, description: remark }
    _ = case.mei.send(case.setting_profile(was, typed, :same_person))
  }

  case.make_available(ben, [8, 9])
  case.make_available(cho, [8])
  case.estimate(:claimant, cho, 10, 20)
  case.set_note(ben, remark)
  _ = case.clara.send(case.sharing(ben, long_login))
  case.record(ana, part_heard(8, "13:00", 20, 130))

  // The other changes that the record gives with typed text.
  case.mei.send(Server.witnesses.add(case.id, Profile { name, description: remark }, :claimant))
  case.mei.send(Server.witnesses.move(case.id, case.witness(name).id, case.witness(cho).id))
  _ = case.mei.send(case.renaming(name, name, :substitute))
  case.take_off(name)
  case.mei.send(Server.participants.add(case.id, ana, email_of("judge"), :arbitrator))
  case.mei.send(Server.participants.remove(case.id, Seen.of(case.participant(ana))))
  _ = case.clara.send(Server.hearings.open(case.plan().hearing.details))
  case
}

// Has `look` see each screen, form, question and refusal that can show typed text.
fn tour(case: Cast, width: Int, look: fn(BrowserTab)) {
  (mei, clara, ravi) =
    (case.open(case.mei, "timetable"), case.clara.open_tab("/"), case.open(case.ravi, "timetable"))
  admin = signed_in("admin").open_tab("/people")
  for tab in [mei, clara, ravi, admin] {
    tab.resize(width, 800)
    look(tab)
  }

  expect mei.count(css(".remedy")) == 1 and clara.count(css(".witness-notice")) == 1
  clara.click(css(".cards li:first-child a"))
  clara.click("Record")
  look(clara)
  ravi.click("Table")
  look(ravi)
  look_at_dialog(ravi, css(".to-do button"), look)

  mei.click(css(".record-time"))
  mei.type("Time", "10:30")
  mei.click("Save")
  expect mei.has_text(css("dialog .form-error"), "wouldn't fit")
  look(mei)
  mei.click("Cancel")
  look_at_dialog(mei, css("button", text: "Take back"), look)
  mei.click("Hearing settings")
  look_at_dialog(mei, "Delete this hearing", look)

  // The form quotes what another secretary has saved meanwhile.
  mei.click("Hearing settings")
  mei.click("Edit name and venue")
  mei.type("Venue", "Online")
  saved = case.plan().hearing.details
  case.set_details(Details { ..saved, venue: saved.claimant })
  wait(15s)
  mei.click("Save")
  expect mei.is_visible("Keep mine")
  look(mei)
  mei.click("Cancel")

  for section in sections {
    for tab in [mei, clara] {
      tab.visit("/hearings/{case.id}/{section}")
      look(tab)
    }
  }

  clara.click("Availability")
  for button in ["Set days", "Share with witness"] {
    look_at_dialog(clara, css(".claimant .stay:first-child button", text: button), look)
  }

  clara.click("Estimates")
  clara.type(css("tr:first-child input:first-child"), "99")
  clara.click("Save estimates")
  expect clara.has_text(css(".form-error"), "is more than your longest")
  look(clara)

  mei.click("Witness order")
  look_at_dialog(mei, css("ul > li:last-child button", text: "Remove"), look)
  for list in [".heard-order", "ul"] {
    mei.click(css("{list} > li:last-child button", text: "Edit"))
    mei.type("Name", "Eve")
    look(mei)
    mei.click("Cancel")
  }

  mei.click("Participants")
  look_at_dialog(mei, css(".claimant_team li:last-child button"), look)
  mei.click("Add a person")
  mei.type("Name", "Eve")
  mei.type("Email", "{long_login}@example.com")
  mei.type("Role", "Arbitrator")
  mei.click("Add")
  expect mei.has_text(css("dialog .field-error"), "already has that address")
  look(mei)
}

fn look_at_dialog(tab: BrowserTab, button: Str, look: fn(BrowserTab)) {
  tab.click(button)
  expect tab.count(css("dialog[open]")) == 1
  look(tab)
  tab.click("Cancel")
}

// ## On a phone

const link = "https://meet.example.com/l/meetup-join/19%3ameeting_NjQ4ZWQ3MTAtYzE2Ny00ZDQ5LWI4ZTMtZDk1YjE0ZTc3OWQx%40thread.v2/0"

fn on_phone(tab: BrowserTab) -> BrowserTab {
  tab.resize(390, 800)
  tab
}

fn is_too_wide(tab: BrowserTab) -> Bool { tab.overflows_horizontally(css("html")) }

test "a link as the venue and in a note fits a phone" with test_tabs {
  set_time_limit(2m)
  play(() => {
    case = ana_part_heard()
    case.set_details(Details { ..details, venue: link })
    case.set_note("Ben", link)
    _ = case.clara.send(case.sharing("Ben", "ben"))
    expect not is_too_wide(on_phone(joined("ben").open_tab("/")))

    tab = on_phone(case.ravi.open_tab("/"))
    expect not is_too_wide(tab)
    for section in sections {
      tab.visit("/hearings/{case.id}/{section}")
      expect not is_too_wide(tab)
    }

    tab.click("Timetable")
    tab.click("How much longer?")
    form = tab.bounding_box(css("dialog[open]"))
    expect form.x >= 0.0 and form.x + form.width <= 390.0
    expect form.y >= 0.0 and form.y + form.height <= 800.0
    expect not tab.overflows_horizontally(css("dialog[open]"))
  })
}

test "the longest text fits wherever it's shown, with nowhere to break" with test_tabs {
  set_time_limit(3m)
  width = each(390, 800)
  play(() => {
    tour(filled_hearing("W"), width, tab => {
      expect not is_too_wide(tab)

      // Nor does it spill out of its own box, or get cut off.
      boxes = ":is(dialog[open], .card, li, .witness, h1, h2, p, small, button, .list li > div)"
      expect not tab.overflows_horizontally(css(boxes))
    })
  })
}

// ## Text that runs from right to left

const refusal = "This has an invisible character that changes the direction of text. Type it in instead of pasting it."

test "U+202E is refused at the field that has it, and nothing is saved" with test_tabs {
  (section, button, field, accept) = each(
    ("witnesses", "Add a witness", "Name", "Add"),
    ("witnesses", "Add a witness", "Description", "Add"),
    ("witnesses", "Edit Ana", "Name", "Save"),
    ("witnesses", "Edit Ana", "Description", "Save"),
    ("participants", "Add a person", "Name", "Add"),
    ("availability", "Set days for Ana", "Note", "Save"),
    ("days", "Edit name and venue", "Claimant", "Save"),
    ("days", "Edit name and venue", "Respondent", "Save"),
    ("days", "Edit name and venue", "Case number", "Save"),
    ("days", "Edit name and venue", "Venue", "Save"),
  )

  play(() => {
    case = ready_hearing()
    before = (case.plan(), case.entries())
    tab = case.open(if field == "Note" { case.clara } else { case.mei }, section)
    if section == "days" { tab.click("Hearing settings") }
    tab.click(button)
    for (label, text) in [
      ("Name", "Ana"), ("Called by", "Claimant"), ("Email", "dev@example.com"),
      ("Role", "Arbitrator"),
    ] {
      if accept == "Add" and tab.is_visible(label) { tab.type(label, text) }
    }

    tab.type(field, "Dev\u{202e}")
    tab.click(accept)
    expect tab.texts(css("dialog .field-error")) == [refusal] and tab.is_focused(field)
    expect (case.plan(), case.entries()) == before
  })
}

test "a hearing can't be opened with U+202E either" {
  play(() => {
    mei = joined("mei")
    expect mei.send(Server.hearings.open(Details { ..details, venue: "Online\u{202e}" })) fails e
      and e.message == refusal
    expect mei.send(Server.hearings.mine(1)).items.is_empty()
  })
}

// So a participant's or a witness's address can be shown as it is.
expect Email.read("dev\u{202e}@example.com") is none and Email.read("علي@example.com") is none

test "an Arabic or Hebrew name is saved as it was typed, and set apart in a sentence" {
  name = each("محمد علي", "דוד כהן")
  play(() => {
    case = ready_hearing()
    case.list(name, :claimant)
    case.estimate(:claimant, name, 10, 25)
    case.estimate(:claimant, name, 12, 31)
    expect case.witness(name).profile.name == name
    expect case.entries()[0] == "Changed \u{2068}{name}\u{2069} from 10–25 min to 12–31 min."
  })
}

// The letters from right to left that aren't between the two marks that set text apart. Any of them
// would pull a figure or another such letter beside it the other way.
fn loose_letters(text: Str) -> Text {
  var depth = 0, loose = ""
  for letter in text.chars {
    if letter == '\u{2068}' { depth += 1 }
    if letter == '\u{2069}' { depth -= 1 }
    if depth <= 0 and unicode.script(letter) is :arabic | :hebrew { loose.push_char(letter) }
  }

  expect depth == 0
  loose
}

test "text from right to left is set apart wherever it's shown" with test_tabs {
  set_time_limit(3m)
  filling = each("علي", "כהן")
  play(() => {
    case = filled_hearing(filling)

    // Stet quotes another person's save by itself, with words on both sides that don't move.
    quoted: Text = "This changed to “{case.plan().hearing.details.claimant}” while"
    tour(case, 1280, tab => {
      for text in tab.texts(css("body")) + [tab.title()] {
        expect loose_letters(text.replace(quoted, "")) == ""
      }
    })
  })
}
