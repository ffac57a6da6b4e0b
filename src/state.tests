// These tests break each rule on purpose. The mutations never do, so nothing else would notice if
// one were weakened or removed.
import ../share/estimate { Estimate }
import ../share/hearing { Details }
import ../share/samples { five_hours, march, part_heard, released, witness }
import ../share/sitting_days { SittingDay }
import ./cast { allowances, details, email_of }

fn allowing(hours: Int) -> Hearing {
  Hearing {
    details,
    witnesses: [witness("ana"), witness("ben")],
    allowances: allowances(hours, hours),
  }
}

// The same longest estimate for both witnesses.
fn estimating(longest: Int) -> Private<Estimates> {
  Private("1", Map.of(allowing(0).witnesses, it => (it.id, Estimate { shortest: 0, longest })))
}

// Hearing "1" has a person in each capacity, whose id is its name. The stranger runs hearing "2".
fn sample_state(first: Hearing = allowing(2)) -> State {
  var sample = State {}
  sample.hearings.insert("1", Private("1", first))
  sample.hearings.insert("2", Private("2", allowing(2)))
  for side in Side.all { sample.estimates.insert(("1", side.name), estimating(45)) }
  for capacity in Capacity.all {
    sample.addresses.insert(capacity.name, "{capacity.name}@example.com")
    seat(edit sample, "1", capacity.name, capacity)
  }

  sample.addresses.insert("stranger", "stranger@example.com")
  seat(edit sample, "2", "stranger", :secretary)
  sample.stays.insert(("1", "claimant", "ana"), Private("1", Stay {}))
  sample.record.insert(("1", 1), entry("Opened the hearing."))
  sample
}

fn entry(
  text: Str,
  capacity: Capacity = :secretary,
  hearing_id: Str = "1",
  at: Moment = Moment.epoch(),
  by: Str? = none,
) -> Private<Entry> {
  author_id = Text(by else capacity.name)
  Private(hearing_id, Entry { at, seat: Seat { name: "Someone", capacity }, text, author_id })
}

fn shared(name: Str, by: Text? = none) -> Private<Sharing> {
  Private("1", Sharing { address: email_of(name), sender_id: by })
}

fn seat(edit db: State, hearing_id: Str, user_id: Str, capacity: Capacity) {
  db.seats.put((hearing_id, "{user_id}@example.com"), Seat { name: "Someone", capacity })
}

// Returns the name of a rule that `user_id` would break by making this edit.
fn broken_by(
  user_id: Str,
  role: Int = 0,
  before: State = sample_state(),
  make_edit: fn(edit State),
) -> Text? {
  var after = copy before, tx = saved_state.fake_tx(user_id, Moment.epoch(), role)
  make_edit(edit after)
  saved_state.run_rules(before, after, edit tx)
  tx.broken_rule.map(rule => "{rule.text()}")
}

// The same, if they also add an entry for it to the record of hearing "1".
fn broken_with_entry(
  user_id: Str,
  before: State = sample_state(),
  make_edit: fn(edit State),
) -> Text? {
  broken_by(user_id, before: before, db => {
    make_edit(edit db)
    db.record.insert(("1", 2), entry("Did something.", Capacity.from_name(user_id) else :secretary))
  })
}

// The same, if the secretary makes hearing "1" this.
fn broken_by_saving(changed: Hearing, before: State = sample_state()) -> Text? {
  broken_with_entry("secretary", before: before, db => db.hearings.put("1", Private("1", changed)))
}

// Returns everyone whom the rules would let make this edit to hearing "1", if they recorded it.
// The stranger can't write a true entry, but that mustn't be all that stops them.
fn who_may(make_edit: fn(edit State)) -> List<Text> {
  sample_state().addresses.all().keys().filter(id => {
    broken = broken_with_entry(id, make_edit)
    broken is none or (id == "stranger" and broken == true_entries)
  })
}

const true_entries = "a new entry comes last, with its true author and time"

test "only staff can set someone else's name" {
  expect who_may(db => db.names.put("arbitrator", "Ann")) == ["arbitrator"]
  expect broken_by("bo", Role.staff.rank(), db => db.names.put("arbitrator", "Ann")) is none
}

test "nobody can take over another person's address" {
  expect who_may(db => db.addresses.put("stranger", "secretary@example.com")).is_empty()
  expect broken_by("newcomer", db => db.addresses.put("newcomer", "secretary@example.com"))
    == "a person's address is the one that they sign in with"
}

test "an account's address never changes" {
  expect broken_by("stranger", db => db.addresses.put("stranger", "other@example.com"))
    == "an account's address never changes"
}

test "only its secretary can change a hearing" {
  renamed = Hearing { ..allowing(2), details: Details { ..details, venue: "Elsewhere" } }
  expect who_may(db => db.hearings.put("1", Private("1", renamed))) == ["secretary"]
}

test "only its secretary can delete a hearing, and then none of its rows are left" {
  everyone = sample_state().addresses.all().keys()
  expect everyone.filter(id => broken_by(id, delete_hearing) is none) == ["secretary"]
  expect broken_by("secretary", db => db.hearings.remove("1")) == "a deleted hearing leaves no rows"
}

fn delete_hearing(edit db: State) {
  db.hearings.remove("1")
  _ = db.seats.remove_range(:under("1"))
  db.estimates.clear()
  db.stays.clear()
  db.record.clear()
}

test "only its secretary says who is in a hearing" {
  expect who_may(db => seat(edit db, "1", "stranger", :arbitrator)) == ["secretary"]
  expect who_may(db => seat(edit db, "1", "claimant_team", :respondent_team)) == ["secretary"]
  expect who_may(db => db.seats.remove(("1", "arbitrator@example.com")))
    == ["arbitrator", "secretary"]
}

test "nobody can be seated in a hearing that doesn't exist" {
  expect broken_by("stranger", db => seat(edit db, "3", "arbitrator", :arbitrator))
    == "only its secretary says who is in a hearing"
}

test "a hearing always has a secretary" {
  expect who_may(db => db.seats.remove(("1", "secretary@example.com"))).is_empty()
  expect who_may(db => seat(edit db, "1", "secretary", :arbitrator)).is_empty()
  expect who_may(db => {
    seat(edit db, "1", "stranger", :secretary)
    db.seats.remove(("1", "secretary@example.com"))
  }) == ["secretary"]
}

test "a hearing can't be opened without a secretary" (capacity: Capacity) {
  broken = broken_by("stranger", db => {
    db.hearings.insert("3", Private("3", Hearing { details }))
    seat(edit db, "3", "stranger", capacity)
    db.record.insert(("3", 1), entry("Opened the hearing.", capacity, "3", by: "stranger"))
  })

  expect broken == if capacity is :secretary { none } else { "a hearing always has a secretary" }
}

test "every change to a hearing is recorded" {
  rule = "every change to a hearing is recorded"
  renamed = Hearing { ..allowing(2), details: Details { ..details, venue: "Elsewhere" } }
  expect broken_by("secretary", db => db.hearings.put("1", Private("1", renamed))) == rule
  expect broken_by("secretary", db => seat(edit db, "1", "stranger", :arbitrator)) == rule
  expect broken_by("claimant_team", db => db.estimates.remove(("1", "claimant"))) == rule

  key: WitnessKey = ("1", "claimant", "ana")
  expect broken_by("claimant_team", db => db.stays.remove(key)) == rule
  expect broken_by("claimant_team", db => db.contacts.put(key, shared("ana", by: "claimant_team")))
    == rule
}

test "nobody can alter a hearing's record" {
  expect who_may(db => db.record.put(("1", 1), entry("Did nothing."))).is_empty()
  expect who_may(db => db.record.remove(("1", 1))).is_empty()
}

test "a new entry comes last, with its true author and time" {
  for (user_id, number, added) in [
    ("claimant_team", 2, entry("Cut the respondent's time.", by: "claimant_team")),
    ("stranger", 2, entry("Looked in.", by: "stranger")),
    ("secretary", 2, entry("Used up their limit.", by: "claimant_team")),
    ("secretary", 0, entry("Gave notice first.")),
    ("secretary", 3, entry("Left room for another.")),
    ("secretary", 2, entry("Gave notice in time.", at: Moment.epoch() - 1h)),
  ] {
    expect broken_by(user_id, db => db.record.insert(("1", number), added)) == true_entries
  }

  expect broken_by("secretary", db => db.record.insert(("1", 2), entry("Gave notice."))) is none
}

type Hundreds = Int where 1 <= it <= 60
type Kilobytes = Int where 0 <= it <= 4

// Every change is recorded, so this covers any mutation. An entry counts for its text and 1 KB.
test "an account can record 5 MB in a day, and no more" (count: Hundreds, size: Kilobytes) {
  added = entry("x".repeat(1_000 * size))
  broken = broken_by("secretary", db => {
    for number in 0..100 * count { db.record.insert(("1", 2 + number), added) }
  })

  // The secretary has already made one entry, so reaching 5 MB with these goes over.
  is_over = 100 * count * (size + 1) >= 5_000
  refusal = "You've made too many changes today. Try again after midnight in Singapore."
  expect broken == if is_over { refusal } else { none }
}

test "only a side can change its estimates" (side: Side) {
  expect who_may(db => db.estimates.put(("1", side.name), estimating(60))) == ["{side.name}_team"]
  expect who_may(db => db.estimates.remove(("1", side.name))) == ["{side.name}_team"]
}

test "a side's longest estimates fit its allowance" (side: Side) {
  expect who_may(db => db.estimates.put(("1", side.name), estimating(61))).is_empty()
  expect who_may(db => db.hearings.put("1", Private("1", allowing(1)))).is_empty()

  // Recording may put a side over, so here no other rule is broken.
  var resumed = under_way(1)
  resumed.witnesses[0].timing = part_heard(8, "11:00", 30, 30)
  expect broken_by_saving(resumed, before: begun())
    == "a side's longest estimates fit its allowance"

  // Nor is one by raising estimates to less than has already been used.
  var overrun = under_way(2)
  overrun.witnesses[0].timing = part_heard(8, "16:00", 150, 150)
  var raised = estimates_in("1", estimating(45))
  raised["ana"] = Estimate { shortest: 0, longest: 76 }
  expect broken_with_entry(
    side.team().name,
    before: sample_state(first: overrun),
    db => db.estimates.put(("1", side.name), Private("1", raised)),
  ) == "a side's longest estimates fit its allowance"
}

test "only a witness's own side can give their days" {
  key: WitnessKey = ("1", "claimant", "ana")
  expect who_may(db => db.stays.put(key, Private("1", Stay { note: "SQ608" }))) == ["claimant_team"]
  expect who_may(db => db.stays.remove(key)) == ["claimant_team"]
}

test "only a witness's own side can let them in" {
  key: WitnessKey = ("1", "claimant", "ana")
  allowed = sample_state().addresses.all().keys().filter(id => {
    who_may(db => db.contacts.put(key, shared("ana", by: id))).has(id)
  })

  expect allowed == ["claimant_team"]
}

test "a window is shared in its true sender's name" {
  sharing = shared("ana", by: each(none, some("secretary")))
  expect broken_by("claimant_team", db => db.contacts.put(("1", "claimant", "ana"), sharing))
    == "a window is shared in its true sender's name"
}

fn broken_by_listing(witnesses: List<Witness>) -> Text? {
  broken_by_saving(Hearing { ..allowing(9), witnesses })
}

test "a listed witness keeps their side" {
  (ana, ben) = (witness("ana"), witness("ben"))
  expect broken_by_listing([ben, ana, Witness { ..witness("cho"), side: :respondent }]) is none
  expect broken_by_listing([ben, Witness { ..ana, side: :respondent }])
    == "a listed witness keeps their side"
}

test "no witness's id is listed twice" {
  (ana, cho, rule) = (witness("ana"), witness("cho"), "no witness's id is listed twice")
  expect broken_by_listing([ana, cho, ana]) == rule
  expect broken_by_listing([ana, cho, Witness { ..cho, side: :respondent }]) == rule
  expect broken_by_listing([ana, Witness { ..ana, id: "ana again" }]) is none
}

test "a side can't save rows under its own name for a witness who isn't its own" {
  key: WitnessKey = each(("1", "respondent", "ana"), ("1", "claimant", "nobody"))
  expect who_may(db => db.stays.put(key, Private("1", Stay {}))).is_empty()
  expect who_may(db => db.contacts.put(key, shared("spy", by: "{key.1}_team"))).is_empty()
}

test "a witness who is taken off the list leaves no days or address" {
  expect broken_by_listing([witness("ana")]) is none
  expect broken_by_listing([witness("ben")])
    == "a witness who is taken off the list leaves no days or address"
}

test "a witness joins the list with no estimates, days or address" (side: Side) {
  table_name = each("estimates", "stays", "contacts")
  var before = sample_state()
  key: WitnessKey = ("1", "claimant", "dev")
  left_over = Map.of(["dev"], id => (Text(id), Estimate { shortest: 0, longest: 5 }))
  match table_name {
    "estimates" => before.estimates.put(("1", side.name), Private("1", left_over))
    "stays" => before.stays.put(key, Private("1", Stay {}))
    else => before.contacts.put(key, shared("ben", by: "claimant_team"))
  }

  witnesses: List<Witness> = [witness("ana"), witness("dev")]
  expect broken_by_saving(Hearing { ..allowing(2), witnesses }, before: before)
    == "a witness joins the list with no estimates, days or address"
}

test "a row can't be saved under one hearing, and belong to another" {
  expect who_may(db => db.hearings.put("1", Private("2", allowing(2)))).is_empty()
  expect who_may(db => db.estimates.put(("1", "claimant"), Private("2", Estimates()))).is_empty()

  sharing = Private("2", Sharing { address: email_of("ana"), sender_id: "claimant_team" })
  expect who_may(db => db.contacts.put(("1", "claimant", "ana"), sharing)).is_empty()
  expect broken_by("secretary", db => db.record.insert(("1", 2), entry("Hid.", hearing_id: "2")))
    == true_entries
}

// ## Recorded time

// Ana is released, and each side has used 30 minutes on her.
fn under_way(hours: Int) -> Hearing {
  var listed = Hearing {
    ..allowing(hours),
    days: [SittingDay { date: march(8), sessions: five_hours() }],
  }

  listed.witnesses[0].timing = released(8, "11:00", 30, 30)
  listed
}

fn begun() -> State { sample_state(first: under_way(2)) }

test "only its secretary records a hearing's time" {
  expect who_may(db => db.hearings.put("1", Private("1", under_way(2)))) == ["secretary"]
}

test "recorded times fit the sittings" {
  expect broken_by_saving(Hearing { ..under_way(2), days: [] }, before: begun())
    == "recorded times fit the sittings"
}

test "a witness with recorded time keeps their place" {
  (ana, ben) = (witness("ana"), witness("ben"))
  expect broken_by_saving(Hearing { ..under_way(2), witnesses: [ana, ben] }, before: begun())
    is none
  expect broken_by_saving(Hearing { ..under_way(2), witnesses: [ben, ana] }, before: begun())
    == "a witness with recorded time keeps their place"
}

// The claimant has estimated 45 minutes for each.
fn broken_by_estimating(witness_id: Str, longest: Int) -> Text? {
  var entered = estimates_in("1", estimating(45))
  entered[witness_id] = Estimate { shortest: 0, longest }
  broken_with_entry(
    "claimant_team",
    before: begun(),
    db => db.estimates.put(("1", "claimant"), Private("1", entered)),
  )
}

test "a released witness's estimates don't change" {
  rule = "a released witness's estimates don't change"
  expect broken_by_estimating("ana", 44) == rule
  expect broken_with_entry(
    "claimant_team",
    before: begun(),
    db => db.estimates.remove(("1", "claimant")),
  ) == rule
}

test "only recorded time puts a side further over" {
  rule = "only recorded time puts a side further over"
  expect broken_by_estimating("ben", 90) is none
  expect broken_by_estimating("ben", 91) == rule
  expect broken_by_saving(under_way(1), before: begun()) == rule

  var overrun = under_way(2)
  overrun.witnesses[0].timing = released(8, "13:00", 180, 0)
  expect broken_by_saving(overrun, before: begun()) is none
}
