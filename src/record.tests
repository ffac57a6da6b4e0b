import calls { Edit, Seen }
import test_tabs { css }
import server/scenarios { kill, start, wait }
import ../share/hearing { Details, Profile }
import ../share/parties { Side }
import ../share/samples { clock_time, march, session }
import ../share/stay { Stay }
import ./account { joined }
import ./cast { Cast, details, email_of, empty_hearing, estimated_hearing, ready_hearing }
import ./contacts { Contact }
import ./estimates { SheetLine }
import ./main { play }
import ./participants { Participant }
import ./witnesses { Renaming }
import ./stays
import ./hearings

with scenarios

const opening = "Opened the hearing, with the claimant “Meridian” and the respondent “Halden”."

test "the record says who did what, newest first, in Singapore time" with test_tabs {
  play(() => {
    case = empty_hearing()
    wait(8h + 5m)
    case.ravi.send(Server.participants.remove(case.id, Seen.of(case.participant("ravi"))))

    tab = case.open(case.clara, "record")
    expect tab.texts(css("li p")) == [
      "Removed ravi (ravi@example.com).",
      "Added ravi (ravi@example.com): Respondent's team.",
      "Added clara (clara@example.com): Claimant's team.",
      opening,
    ]
    expect tab.texts(css("li small"))[..2] == [
      "ravi, ravi@example.com · Tue 2 Mar 2027, 01:05",
      "mei, mei@example.com · Mon 1 Mar 2027, 17:00",
    ]
    expect tab.texts(css("li .badge"))[..2] == ["Respondent's team", "Tribunal secretary"]
  })
}

test "an entry tells two people of the same name apart, even once one is removed" with test_tabs {
  play(() => {
    case = estimated_hearing()
    case.mei.send(Server.participants.add(case.id, "clara", email_of("mei2"), :claimant_team))
    Cast { ..case, clara: joined("mei2") }.estimate(:claimant, "Ana", 1, 2)
    case.estimate(:claimant, "Ben", 15, 50)
    second = Participant { ..case.participant("clara"), address: "mei2@example.com" }
    case.mei.send(Server.participants.remove(case.id, Seen.of(second)))

    tab = case.open(case.ravi, "record")
    expect tab.texts(css("li p"))[..3] == [
      "Removed clara (mei2@example.com).",
      "Changed Ben from 15–60 min to 15–50 min.",
      "Changed Ana from 10–30 min to 1–2 min.",
    ]
    expect tab.texts(css("li small"))[..3] == [
      "mei, mei@example.com · Mon 1 Mar 2027, 17:00",
      "clara, clara@example.com · Mon 1 Mar 2027, 17:00",
      "clara, mei2@example.com · Mon 1 Mar 2027, 17:00",
    ]
  })
}

test "the second page of the record starts where the first ends" with test_tabs {
  play(() => {
    case = empty_hearing()
    for number in 1..=48 { case.seat("junior{number}", :claimant_team) }
    tab = case.open(case.clara, "record")
    expect tab.count(css("li p")) == 50
    tab.click("Older changes")
    expect tab.texts(css("li p")) == [opening]
  })
}

test "the record gives a witness's new place and days" {
  play(() => {
    case = estimated_hearing()
    case.make_available("Cho", [9, 8])
    case.mei.send(Server.witnesses.move(case.id, case.witness("Ana").id, none))
    expect case.entries()[..2]
      == ["Moved Ana from number 1 to number 3.", "Set Cho's days: Mon 8 Mar to Tue 9 Mar."]
  })
}

test "the record gives a side's note, a new venue, and which of two appearances was changed" {
  play(() => {
    case = estimated_hearing()
    case.set_note("Cho", "Can't come")
    case.set_stay("Cho", Stay { days: [march(8)] })
    case.set_details(Details { ..details, venue: "Maxwell Chambers" })
    case.list("Ana", :claimant)
    case.estimate(:claimant, "Ana", 10, 40)
    expect case.entries()[..5] == [
      "Changed Ana (number 1) from 10–30 min to 10–40 min.",
      "Listed number 4, “Ana”, for the claimant.",
      "Changed the venue to “Maxwell Chambers”.",
      "Set Cho's days: Mon 8 Mar. Cleared the note for Cho.",
      "Changed the note for Cho to “Can't come”.",
    ]
  })
}

test "the record gives a hearing's first details, and each listing's number and description" {
  play(() => {
    mei = joined("mei")
    first = Details { ..details, reference: "ARB 123/27", venue: "Maxwell Chambers" }
    id = mei.send(Server.hearings.open(first))
    for description in ["Chief engineer", "Recalled on quantum"] {
      mei.send(Server.witnesses.add(id, Profile { name: "Ana", description }, :claimant))
    }

    _ = mei.send(Server.hearings.set_details(id, Edit.of(first, Details {
      ..first,
      venue: "Online",
    })))

    expect mei.send(Server.record.newest(id, none)).lines.map(line => line.text) == [
      "Changed the venue to “Online”.",
      "Listed number 2, “Ana, Recalled on quantum”, for the claimant.",
      "Listed number 1, “Ana, Chief engineer”, for the claimant.",
      "Opened the hearing, with the claimant “Meridian”, the respondent “Halden”, the case number “ARB 123/27” and the venue “Maxwell Chambers”.",
    ]
  })
}

test "one entry has all the details that a save changed or cleared, and another a cleared address" {
  play(() => {
    case = ready_hearing()
    case.set_details(Details { ..details, venue: "Maxwell Chambers" })
    case.set_details(Details { ..details, respondent: "Halden AS", reference: "ARB 123/27" })
    cleared = Edit.of(Contact { address: email_of("ana") }, Contact { address: none })
    _ = case.clara.send(Server.contacts.save(case.id, case.witness("Ana").id, cleared))
    expect case.entries()[..3] == [
      "Stopped sharing Ana's window with them.",
      "Changed the respondent's name to “Halden AS”. Changed the case number to “ARB 123/27”. Cleared the venue.",
      "Changed the venue to “Maxwell Chambers”.",
    ]
  })
}

test "ticking the same days in another order isn't recorded as a change" {
  play(() => {
    case = estimated_hearing()
    case.make_available("Cho", [9, 8])
    before = case.entries()
    case.make_available("Cho", [8, 9])
    expect case.entries() == before
  })
}

test "someone who reaches the day's limit holds nobody else up, and starts afresh at midnight" {
  set_time_limit(2m)
  play(() => {
    case = empty_hearing()
    for _ in 0..100 { case.list("𠮷".repeat(100), :claimant) }
    case.allow(5, 5)

    var saves = 0
    while saves < 200 and estimate_everyone(case, :claimant, saves % 2) == 200 { saves += 1 }

    // Each entry has about 45 KB.
    expect 100 <= saves < 120
    kill()
    start([])
    wait(6h)
    expect estimate_everyone(case, :claimant, 2) == 409
    expect estimate_everyone(case, :respondent, 2) == 200
    wait(1h)
    expect estimate_everyone(case, :claimant, 2) == 200
  })
}

// Returns the reply's status.
fn estimate_everyone(case: Cast, side: Side, minutes: Int) -> Int {
  former = case.team(side).send(Server.estimates.my_sheet(case.id))
  sheet = former.map(line => SheetLine { ..line, shortest: minutes, longest: minutes })
  case.team(side).post_call(Server.estimates.save(case.id, side, Edit.of(former, sheet))).status()
}

// ## The record tells any two changes apart

type Topic =
  | party
  | label
  | allowance
  | new_day
  | hours
  | lost_day
  | listing
  | profile
  | order
  | delisting
  | estimate
  | days
  | leaving
  | note
  | sharing

// For most topics, `which` picks a witness, a day or a field, and `value` is what it's given.
type Bit = Int where 0 <= it <= 1

// Ana is listed first and second.
fn another_hearing(people: Cast) -> Cast {
  case = Cast { ..people, id: people.mei.send(Server.hearings.open(details)) }
  case.seat("clara", :claimant_team)
  case.seat("ravi", :respondent_team)
  for name in ["Ana", "Ana", "Ben", "Cho"] { case.list(name, :claimant) }
  case.add_days(8, through: 9)
  case.allow(5, 5)
  case
}

// The two Anas can't be told apart by name, so this makes its own calls about a witness.
fn change(case: Cast, topic: Topic, which: Bit, value: Bit) {
  (id, mei, saved) = (case.id, case.mei, case.plan().hearing)
  (witness, text) = (saved.witnesses[which], Text("Text {value}"))
  match topic {
    :party | :label => {
      var typed = details
      match (topic, which) {
        (:party, 0) => typed.claimant = text
        (:party, _) => typed.respondent = text
        (_, 0) => typed.reference = text
        else => typed.venue = text
      }

      case.set_details(typed)
    }
    :allowance => case.allow(6 + which, 6 + value)
    :new_day => case.add_days(15 + which, through: 17 + value)
    :hours => case.set_hours(8 + which, [session("09:00", "1{value}:00")])
    :lost_day => case.remove_day(8 + which)
    :listing => case.list(text, if which == 0 { :claimant } else { :respondent })
    :profile => {
      described = Edit.of(witness.profile, Profile { ..witness.profile, description: text })
      _ = mei.send(Server.witnesses.set_profile(id, witness.id, none, described))
    }
    :order => mei.send(Server.witnesses.move(id, witness.id, saved.witnesses.get(3 + value)?.id))
    :delisting => mei.send(Server.witnesses.remove(id, Seen.of(witness)))
    :estimate => {
      blank = case.clara.send(Server.estimates.my_sheet(id))
      line = SheetLine { witness_id: witness.id, shortest: Int(value), longest: 5 }
      _ = case.clara.send(Server.estimates.save(id, :claimant, Edit.of(blank, [line])))
    }
    :days | :leaving | :note => {
      stay = match topic {
        :days => Stay { days: [march(8 + value)] }
        :leaving => Stay { days: [march(8)], leaves_at: clock_time("1{value}:00") }
        else => Stay { note: text }
      }

      _ = case.clara.send(Server.stays.save(id, witness.id, Edit.of(Stay {}, stay)))
    }
    :sharing => {
      shared = Edit.of(Contact { address: none }, Contact { address: email_of("ana") })
      _ = case.clara.send(Server.contacts.save(id, witness.id, shared))
    }
  }
}

test "different changes to the same hearing are recorded in different words" {
  topic = each(Topic.all)
  play(() => {
    people = empty_hearing()
    values = if topic is :lost_day | :delisting | :sharing { 1 } else { 2 }
    var recorded = List<Text>()
    for which in 0..2 {
      for value in 0..values {
        case = another_hearing(people)
        change(case, topic, which, value)
        recorded.push(case.entries()[0])
      }
    }

    expect Set.of(recorded).keys() == recorded
  })
}

// ## The record loses nothing that was typed

// Each of these gives all of its fields new values, and returns them.
type Typing = hearing | details | listing | profile | substitute | participant | note

fn type_in(edit case: Cast, typing: Typing, number: Int) -> List<Text> {
  typed = List.filled_by(4, field => Text("Text {number}.{field}"))
  (mei, saved) = (case.mei, case.plan())
  named = Details { claimant: typed[0], respondent: typed[1], reference: typed[2], venue: typed[3] }
  profile = Profile { name: typed[0], description: typed[1] }
  match (typing, saved.hearing.witnesses.last()) {
    (:hearing, _) => {
      case.id = mei.send(Server.hearings.open(named))
      typed
    }
    (:details, _) => {
      case.set_details(named)
      typed
    }
    (:participant, _) => {
      mei.send(Server.participants.add(case.id, typed[0], email_of("p{number}"), :arbitrator))
      [typed[0], "p{number}@example.com"]
    }
    (:listing, _) | (_, none) => {
      mei.send(Server.witnesses.add(case.id, profile, :claimant))
      [typed[0], typed[1], "number {saved.hearing.witnesses.size + 1}"]
    }
    (:note, some(witness)) => {
      _ = mei.post_call(
        Server.participants.add(case.id, "clara", email_of("clara"), :claimant_team)
      )
      case.set_note(witness.profile.name, typed[0])
      [typed[0]]
    }
    (_, some(witness)) => {
      answer: Renaming = if typing is :profile { :same_person } else { :substitute }
      _ = mei.send(case.setting_profile(witness.profile.name, profile, answer))
      [typed[0], typed[1], "number {saved.hearing.witnesses.size}"]
    }
  }
}

test "an entry gives every value that its change saved, whether or not it's the first" (
  steps: [Typing; 8],
) {
  play(() => {
    var case = empty_hearing()
    for number, typing in steps {
      typed = type_in(edit case, typing, number)
      entry = case.mei.send(Server.record.newest(case.id, none)).lines[0].text
      expect typed.filter(text => not entry.contains(text)) == []
    }
  })
}
