// The people and the hearing that most scenes start from.
import calls { Edit, ExportCall, Seen }
import email { Email }
import test_tabs { BrowserTab }
import server/scenarios { TestClient }
import ../share/estimate { Answer, Minutes }
import ../share/hearing { Allowance, Details, Profile, Witness }
import ../share/parties { BySide, Capacity, Side }
import ../share/plan { Plan }
import ../share/samples { march, part_heard, released }
import ../share/sitting_days { Sessions, SittingDay }
import ../share/stay { Stay }
import ../share/timing { Timing }
import ./account { joined }
import ./contacts { Contact }
import ./days { weekdays }
import ./estimates { SheetLine }
import ./hearings
import ./participants { Participant }
import ./plans
import ./record
import ./stays
import ./timings
import ./witnesses { Renaming }

pub const details = Details { claimant: "Meridian", respondent: "Halden", reference: "", venue: "" }

// Mei is the secretary, Clara acts for the claimant, and Ravi for the respondent.
pub data Cast { id: Text, mei: TestClient, clara: TestClient, ravi: TestClient }

pub fn empty_hearing() -> Cast {
  mei = joined("mei")
  id = mei.send(Server.hearings.open(details))
  cast = Cast { id, mei, clara: joined("clara"), ravi: joined("ravi") }
  cast.seat("clara", :claimant_team)
  cast.seat("ravi", :respondent_team)
  cast
}

pub fn three_witnesses() -> Cast {
  case = empty_hearing()
  case.list("Ana", :claimant)
  case.list("Ben", :claimant)
  case.list("Cho", :respondent)
  case
}

// The tribunal sits from 10:00 to 13:00 and 14:00 to 16:00, on Monday 8 and Tuesday 9 March.
// Between the two sides, Ana takes 70 to 150 minutes, Ben 45 to 90, and Cho 100 to 200.
pub fn estimated_hearing() -> Cast {
  case = three_witnesses()
  case.add_days(8, through: 9)
  case.allow(5, 5)
  case.estimate(:claimant, "Ana", 10, 30)
  case.estimate(:respondent, "Ana", 60, 120)
  case.estimate(:claimant, "Ben", 15, 60)
  case.estimate(:respondent, "Ben", 30, 30)
  case.estimate(:claimant, "Cho", 80, 140)
  case.estimate(:respondent, "Cho", 20, 60)
  case
}

// Everyone is available on both days, and so is clear. Clara has shared Ben's window with him.
pub fn clear_hearing() -> Cast {
  case = estimated_hearing()
  for name in ["Ana", "Ben", "Cho"] { case.make_available(name, [8, 9]) }
  _ = case.clara.send(case.sharing("Ben", "ben"))
  case
}

// It's ready to begin, with no time recorded. Ben is only available on Monday, and everyone is
// clear. Clara has shared Ana's window with her.
pub fn ready_hearing() -> Cast {
  case = estimated_hearing()
  for name in ["Ana", "Cho"] { case.make_available(name, [8, 9]) }
  case.make_available("Ben", [8])
  _ = case.clara.send(case.sharing("Ana", "ana"))
  case
}

pub fn ana_released() -> Cast {
  case = ready_hearing()
  case.record("Ana", released(8, "11:45", 15, 70))
  case
}

// The respondent has run 10 minutes past its longest estimate, and the claimant has up to 10 left.
pub fn ana_part_heard() -> Cast {
  case = ready_hearing()
  case.record("Ana", part_heard(8, "13:00", 20, 130))
  case
}

// Ana and Ben are released, and Dev has been listed last, with nothing entered.
pub fn cho_part_heard() -> Cast {
  case = ana_released()
  case.list("Dev", :claimant)
  case.record("Ben", released(8, "14:10", 50, 30))
  case.record("Cho", part_heard(8, "16:00", 60, 25))
  case
}

pub fn Cast.plan(self) -> Plan { @mei.send(Server.plans.get(@id)) }

// The newest comes first.
pub fn Cast.entries(self) -> List<Text> {
  @ravi.send(Server.record.newest(@id, none)).lines.map(line => line.text)
}

pub fn email_of(name: Str) -> Email { Email.read("{name}@example.com") else panic("not a name") }

pub fn Cast.seat(self, name: Str, capacity: Capacity) {
  @mei.send(Server.participants.add(@id, name, email_of(name), capacity))
}

pub fn Cast.participant(self, name: Str) -> Participant {
  everyone = @mei.send(Server.participants.list(@id))
  everyone.first_where(person => person.name == name) else panic("not a participant")
}

pub fn Cast.open(self, person: TestClient, section: Str) -> BrowserTab {
  person.open_tab("/hearings/{@id}/{section}")
}

// The call that would change the hearing's details, as they are now.
pub fn Cast.setting_details(self, typed: Details) -> ExportCall<Details> {
  Server.hearings.set_details(@id, Edit.of(@plan().hearing.details, typed))
}

pub fn Cast.set_details(self, typed: Details) { _ = @mei.send(@setting_details(typed)) }

// Adds a day of March, or the weekdays from that to another, with five hours on each.
pub fn Cast.add_days(self, first: Int, through: Int? = none) {
  @mei.send(Server.days.add(@id, weekdays(march(first), through.map(march))))
}

fn Cast.sitting_day(self, day_of_march: Int) -> SittingDay {
  @plan().hearing.days.first_where(day => day.date == march(day_of_march))
    else panic("not a sitting day")
}

pub fn Cast.set_hours(self, day_of_march: Int, sessions: Sessions) {
  day = @sitting_day(day_of_march)
  _ = @mei.send(Server.days.set_hours(@id, day.date, Edit.of(day.sessions, sessions)))
}

pub fn Cast.remove_day(self, day_of_march: Int) {
  @mei.send(Server.days.remove(@id, Seen.of(@sitting_day(day_of_march))))
}

pub fn Cast.list(self, name: Str, side: Side) {
  @mei.send(Server.witnesses.add(@id, Profile { name, description: "" }, side))
}

pub fn Cast.witness(self, name: Str) -> Witness {
  @plan().hearing.witnesses.first_where(witness => witness.profile.name == name)
    else panic("not a witness")
}

pub fn Cast.take_off(self, name: Str) {
  @mei.send(Server.witnesses.remove(@id, Seen.of(@witness(name))))
}

// The call that would change a witness's name and description, as those are now.
pub fn Cast.setting_profile(
  self,
  name: Str,
  typed: Profile,
  answer: Renaming?,
) -> ExportCall<Profile> {
  witness = @witness(name)
  Server.witnesses.set_profile(@id, witness.id, answer, Edit.of(witness.profile, typed))
}

// The call that would give a witness a new name.
pub fn Cast.renaming(self, name: Str, new_name: Str, answer: Renaming?) -> ExportCall<Profile> {
  @setting_profile(name, Profile { ..@witness(name).profile, name: new_name }, answer)
}

pub fn Cast.describe(self, name: Str, description: Str) {
  _ = @mei.send(@setting_profile(name, Profile { name, description }, none))
}

pub fn Cast.team(self, side: Side) -> TestClient {
  if side is :claimant { @clara } else { @ravi }
}

pub fn allowances(claimant_hours: Int, respondent_hours: Int) -> BySide<Allowance> {
  BySide {
    claimant: Allowance { hours: claimant_hours },
    respondent: Allowance { hours: respondent_hours },
  }
}

// The call that would change the allowances, as they are now.
pub fn Cast.allowing(self, typed: BySide<Allowance>) -> ExportCall<BySide<Allowance>> {
  Server.estimates.set_allowances(@id, Edit.of(@plan().hearing.allowances, typed))
}

pub fn Cast.allow(self, claimant_hours: Int, respondent_hours: Int) {
  _ = @mei.send(@allowing(allowances(claimant_hours, respondent_hours)))
}

// The call that would change one line of a side's sheet, as that is now.
pub fn Cast.estimating(
  self,
  side: Side,
  name: Str,
  shortest: Minutes?,
  longest: Minutes?,
) -> ExportCall<List<SheetLine>> {
  typed = SheetLine { witness_id: @witness(name).id, shortest, longest }
  former = @team(side).send(Server.estimates.my_sheet(@id))
  sheet = former.map(line => if line.witness_id == typed.witness_id { typed } else { line })
  Server.estimates.save(@id, side, Edit.of(former, sheet))
}

pub fn Cast.estimate(self, side: Side, name: Str, shortest: Minutes?, longest: Minutes?) {
  _ = @team(side).send(@estimating(side, name, shortest, longest))
}

// The call that a side's "How much longer?" would send, if it were opened now.
pub fn Cast.answering(self, side: Side, name: Str, given: Answer?) -> ExportCall<Answer?> {
  witness = @witness(name)
  shown = witness.standing_answer(side, @plan().estimate(side, witness))
  Server.estimates.answer(@id, side, witness.id, Seen.of(witness.timing), Edit.of(shown, given))
}

pub fn Cast.answer(self, side: Side, name: Str, fewest: Minutes, most: Minutes) {
  _ = @team(side).send(@answering(side, name, Answer { fewest, most }))
}

pub fn Cast.stay(self, name: Str) -> Stay { @plan().stay(@witness(name)) }

// The call that would change a witness's days and note, as those are now.
pub fn Cast.setting_stay(self, name: Str, typed: Stay) -> ExportCall<Stay> {
  Server.stays.save(@id, @witness(name).id, Edit.of(@stay(name), typed))
}

pub fn Cast.set_stay(self, name: Str, typed: Stay) {
  _ = @team(@witness(name).side).send(@setting_stay(name, typed))
}

pub fn Cast.make_available(self, name: Str, days_of_march: [Int]) {
  @set_stay(name, Stay { days: days_of_march.map(march) })
}

pub fn Cast.set_note(self, name: Str, note: Str) { @set_stay(name, Stay { ..@stay(name), note }) }

// The call that would first share a witness's window, with `account`@example.com.
pub fn Cast.sharing(self, name: Str, account: Str) -> ExportCall<Contact> {
  change = Edit.of(Contact { address: none }, Contact { address: email_of(account) })
  Server.contacts.save(@id, @witness(name).id, change)
}

// The call that would record or correct a witness's time, as that is now.
pub fn Cast.recording(self, name: Str, given: Timing) -> ExportCall<Timing?> {
  witness = @witness(name)
  Server.timings.save(@id, witness.id, Edit.of(witness.timing, some(given)))
}

pub fn Cast.record(self, name: Str, given: Timing) { _ = @mei.send(@recording(name, given)) }

pub fn Cast.take_back(self, name: Str) {
  @mei.send(Server.timings.take_back(@id, Seen.of(@witness(name))))
}
