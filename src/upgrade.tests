// Starts the server on data that earlier releases saved, so those files can't be made again. In
// test/earlier_data, one whose entries had no author's id opened Orion v Tasman, as Mei, and seated
// Ravi. Then the last that saved no senders set up cast.tests's `clear_hearing`.
import calls { Edit }
import test_tabs { css }
import server/scenarios { TestClient, anonymous, checkpoint, kill, start }
import ../share/samples { released }
import ./account { joined, mailed_code, signed_in }
import ./cast { Cast, email_of }
import ./contacts { Contact }
import ./hearings
import ./main { play_on }
import ./reset

with scenarios

const journal: [u8] = embed "../test/earlier_data/state.1"
const first_file: [u8] = embed "../test/earlier_data/state.0"
const journal_end: [u8] = embed "../test/earlier_data/state.end"

fn play_on_earlier_data(scene: fn(Cast)) { play_on_saved(first_file, journal, journal_end, scene) }

fn play_on_saved(first: [u8], second: [u8], end: [u8], scene: fn(Cast)) {
  files: [(Str, [u8])] = [
    ("data/state.0", first),
    ("data/state.1", second),
    ("data/state.end", end),
  ]
  play_on(files, () => {
    (mei, clara, ravi) = (returning("mei"), returning("clara"), returning("ravi"))
    scene(Cast { id: mei.send(Server.hearings.mine(1)).items[0].summary.id, mei, clara, ravi })
  })
}

// A scene hashes passwords in a quicker way, so the saved ones don't match.
fn returning(name: Str) -> TestClient {
  since = checkpoint()
  anonymous().send(Server.reset.send_link("{name}@example.com"))
  anonymous().send(Server.reset.set_password(mailed_code(name, since), "a-password"))
  signed_in(name)
}

test "earlier data has the same windows, and a sender once one is shared again" with test_tabs {
  play_on_earlier_data(case => {
    order = case.open(case.ravi, "witnesses")
    expect order.texts(css(".window p"))
      == ["Mon 8 Mar, 10:00", "Mon 8 Mar, 11:10 to 12:30", "Mon 8 Mar, 11:55 to 15:00"]
    expect order.texts(css(".window .badge")) == ["Clear", "Clear", "Clear"]

    tab = joined("ben").open_tab("/")
    expect tab.texts(css("dd")) == ["Mon 8 Mar, 11:10", "Mon 8 Mar, 12:30", "Mon 8 Mar, 15:00"]
    expect tab.texts(css(".origin")) == ["Sender: not recorded"]

    (ben, shared) = (case.witness("Ben").id, Contact { address: email_of("ben") })
    _ = case.clara.send(Server.contacts.save(case.id, ben, Edit.of(shared, Contact {
      address: none,
    })))

    _ = case.clara.send(case.sharing("Ben", "ben"))
    kill()
    start([])
    tab.reload()
    expect tab.texts(css(".origin")) == ["Sender: clara@example.com"]
  })
}

test "earlier data shows an opener or an author just where it saved their account" with test_tabs {
  play_on_earlier_data(case => {
    tab = case.ravi.open_tab("/")
    expect tab.texts(css(".origin")) == ["Opened by: mei@example.com", "Opened by: not recorded"]
    tab.click("Orion v Tasman")
    tab.click("Record")
    expect tab.texts(css("li small")).map(line => Text(line.cut_text(" · ").0))
      == ["mei, not recorded", "mei, not recorded"]
    expect case.open(case.ravi, "record").texts(css(".sign-in-address"))[..2]
      == ["clara@example.com", "ravi@example.com"]
  })
}

test "time can be recorded in a hearing that an earlier release saved" with test_tabs {
  play_on_earlier_data(case => {
    case.record("Ana", released(8, "11:45", 15, 70))
    kill()
    start([])
    expect case.open(case.ravi, "witnesses").texts(css(".window p"))
      == ["Released Mon 8 Mar, 11:45", "Mon 8 Mar, 11:45", "Mon 8 Mar, 12:30 to 14:15"]
  })
}

// ## Text that turns round what follows it

// The last release that accepted U+202E saved these. It ends both parties' names, the case number,
// the venue, Clara's name, and Dev's name, description and note. Ana is listed after Dev.
const turned_first_file: [u8] = embed "../test/turned_data/state.0"
const turned_journal: [u8] = embed "../test/turned_data/state.1"
const turned_journal_end: [u8] = embed "../test/turned_data/state.end"

test "a hearing that was saved with U+202E reads the right way round, and can be changed"
    with test_tabs {
  play_on_saved(turned_first_file, turned_journal, turned_journal_end, case => {
    tab = case.open(case.clara, "record")
    expect tab.texts(css("li p"))[0] == "Changed Dev from 10–25 min to 12–31 min."
    for link in [
      "Timetable",
      "Estimates",
      "Availability",
      "Witness order",
      "Participants",
      "Record",
      "When the Witness Is Needed",
    ] {
      tab.click(link)
      expect not tab.screen().contains("\u{202e}") and not tab.title().contains("\u{202e}")
    }

    earlier = case.entries()
    expect earlier[0] == "Changed Dev\u{202e} from 10–25 min to 12–31 min."
    _ = case.mei.send(case.renaming("Ana", "Anna", :same_person))
    case.estimate(:claimant, "Anna", 5, 10)

    // So can Dev, without his name being typed again.
    case.describe("Dev\u{202e}", "Valuer")
    expect case.entries()
      == [
        "Changed number 1 from “Dev, Surveyor” to “Dev, Valuer”.",
        "Estimated 5–10 min for Anna.",
        "Changed number 2 from “Ana” to “Anna”.",
      ] + earlier
  })
}
