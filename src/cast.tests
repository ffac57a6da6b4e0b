// The people and the hearing that most scenes start from.
import calls { Edit, ExportCall }
import email { Email }
import test_tabs { BrowserTab }
import server/scenarios { TestClient }
import ../share/estimate { Minutes }
import ../share/hearing { Allowance, Details, Profile, Witness }
import ../share/parties { BySide, Capacity, Side }
import ../share/samples { march }
import ../share/stay { Stay }
import ./account { joined }
import ./contacts { Contact }
import ./days { weekdays }
import ./estimates { SheetLine }
import ./hearings
import ./participants { Participant }
import ./plans
import ./stays
import ./witnesses { Renaming }

pub const details = Details { claimant: "Meridian", respondent: "Halden", reference: "", venue: "" }

// Mei is the secretary, Clara acts for the claimant, and Ravi for the respondent.
pub data Cast { id: Text, mei: TestClient, clara: TestClient, ravi: TestClient }

pub fn empty_hearing() -> Cast {
  mei = joined("mei")
  id = mei.send(Server.hearings.open(details))
  cast = Cast { id, mei, clara: joined("clara"), ravi: joined("ravi") }
  cast.seat("clara", :claimant_team)
  cast.seat("ravi", :respondent_team)
  cast
}

pub fn three_witnesses() -> Cast {
  case = empty_hearing()
  case.list("Ana", :claimant)
  case.list("Ben", :claimant)
  case.list("Cho", :respondent)
  case
}

// The tribunal sits from 10:00 to 13:00 and 14:00 to 16:00, on Monday 8 and Tuesday 9 March.
// Between the two sides, Ana takes 70 to 150 minutes, Ben 45 to 90, and Cho 100 to 200.
pub fn estimated_hearing() -> Cast {
  case = three_witnesses()
  case.mei.send(Server.days.add(case.id, weekdays(march(8), march(9))))
  case.allow(5, 5)
  case.estimate(:claimant, "Ana", 10, 30)
  case.estimate(:respondent, "Ana", 60, 120)
  case.estimate(:claimant, "Ben", 15, 60)
  case.estimate(:respondent, "Ben", 30, 30)
  case.estimate(:claimant, "Cho", 80, 140)
  case.estimate(:respondent, "Cho", 20, 60)
  case
}

// Everyone is available on both days, and so is clear. Clara has shared Ben's window with him.
pub fn clear_hearing() -> Cast {
  case = estimated_hearing()
  for name in ["Ana", "Ben", "Cho"] { case.make_available(name, [8, 9]) }
  _ = case.clara.send(case.sharing("Ben", "ben"))
  case
}

pub fn email_of(name: Str) -> Email { Email.read("{name}@example.com") else panic("not a name") }

pub fn Cast.seat(self, name: Str, capacity: Capacity) {
  @mei.send(Server.participants.add(@id, name, email_of(name), capacity))
}

pub fn Cast.participant(self, name: Str) -> Participant {
  everyone = @mei.send(Server.participants.list(@id))
  everyone.first_where(person => person.name == name) else panic("not a participant")
}

pub fn Cast.open(self, person: TestClient, section: Str) -> BrowserTab {
  person.open_tab("/hearings/{@id}/{section}")
}

pub fn Cast.list(self, name: Str, side: Side) {
  @mei.send(Server.witnesses.add(@id, Profile { name, description: "" }, side))
}

pub fn Cast.witness(self, name: Str) -> Witness {
  listed = @mei.send(Server.plans.get(@id)).hearing.witnesses
  listed.first_where(witness => witness.profile.name == name) else panic("not a witness")
}

// The call that would give a witness a new name.
pub fn Cast.renaming(self, name: Str, new_name: Str, answer: Renaming?) -> ExportCall<Profile> {
  witness = @witness(name)
  change = Edit.of(witness.profile, Profile { ..witness.profile, name: new_name })
  Server.witnesses.set_profile(@id, witness.id, answer, change)
}

pub fn Cast.team(self, side: Side) -> TestClient {
  if side is :claimant { @clara } else { @ravi }
}

pub fn allowances(claimant_hours: Int, respondent_hours: Int) -> BySide<Allowance> {
  BySide {
    claimant: Allowance { hours: claimant_hours },
    respondent: Allowance { hours: respondent_hours },
  }
}

pub fn Cast.allow(self, claimant_hours: Int, respondent_hours: Int) {
  former = @mei.send(Server.plans.get(@id)).hearing.allowances
  change = Edit.of(former, allowances(claimant_hours, respondent_hours))
  _ = @mei.send(Server.estimates.set_allowances(@id, change))
}

// The call that would change one line of a side's sheet, as that is now.
pub fn Cast.estimating(
  self,
  side: Side,
  name: Str,
  shortest: Minutes?,
  longest: Minutes?,
) -> ExportCall<List<SheetLine>> {
  typed = SheetLine { witness_id: @witness(name).id, shortest, longest }
  former = @team(side).send(Server.estimates.my_sheet(@id))
  sheet = former.map(line => if line.witness_id == typed.witness_id { typed } else { line })
  Server.estimates.save(@id, side, Edit.of(former, sheet))
}

pub fn Cast.estimate(self, side: Side, name: Str, shortest: Minutes?, longest: Minutes?) {
  _ = @team(side).send(@estimating(side, name, shortest, longest))
}

pub fn Cast.make_available(self, name: Str, days_of_march: [Int]) {
  witness = @witness(name)
  former = @mei.send(Server.plans.get(@id)).stay(witness)
  change = Edit.of(former, Stay { days: days_of_march.map(march) })
  _ = @team(witness.side).send(Server.stays.save(@id, witness.id, change))
}

// The call that would first share a witness's window, with `account`@example.com.
pub fn Cast.sharing(self, name: Str, account: Str) -> ExportCall<Contact> {
  change = Edit.of(Contact { address: none }, Contact { address: email_of(account) })
  Server.contacts.save(@id, @witness(name).id, change)
}
