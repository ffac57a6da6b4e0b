import calls { Edit, Seen }
import server/access_test { Customer }
import server/request_search
import server/scenarios { Reply, TestClient, anonymous, checkpoint }
import server/two_worlds
import ../share/estimate { Answer }
import ../share/hearing { Details, Witness }
import ../share/samples { clock_time, five_hours, march, part_heard, released, session }
import ../share/sitting_days { SittingDay }
import ../share/stay { Stay }
import ../share/suggestion { Suggestion }
import ./account { joined, mailed_code, signed_in }
import ./cast { Cast, allowances, details, email_of, estimated_hearing, three_witnesses }
import ./contacts { Contact }
import ./days { weekdays }
import ./main { play }
import ./people { invited }
import ./hearings
import ./stays
import ./estimates
import ./participants
import ./reset
import ./timings

// This fails if anyone in one hearing can see or change another, or use what's only for staff. It
// finds each export by itself.
test "each route keeps hearings apart" with scenarios {
  set_time_limit(5m)
  access_test.run(play, set_up_users, [
    :shared("/_calls/account/join"),
    :shared("/_calls/reset/*"),
  ])
}

// The test above lets a `:shared` route send anything. This one plays a scene twice, changing only
// a secret, and fails if any route then sends an outsider something different.
test "only staff can tell what a member's email address is" with scenarios {
  set_time_limit(5m)
  two_worlds.run(play, worlds => {
    (admin, (bo, _), case) = (signed_in("admin"), invited("bo"), three_witnesses())
    outsiders = [bo, anonymous()]
    _ = worlds.secretly_either(
      owner: admin,
      outsiders: outsiders,
      () => admin.post_call(Server.people.invite("Ann", "ann@example.com", :member)),
      () => admin.post_call(Server.people.invite("Ann", "amy@example.com", :member)),
    )

    // Seating an address mustn't show whether it has an account.
    own_id = bo.send(Server.hearings.open(details))
    bo.send(Server.participants.add(own_id, "Ann", email_of("ann"), :arbitrator))
    try_writes(outsiders, case, case.id)
    _ = bo.post_call(Server.witnesses.remove(case.id, Seen.of(case.witness("Ana"))))
  })
}

test "only a witness's own side can tell what their email address is" with scenarios {
  set_time_limit(5m)
  two_worlds.run(play, worlds => {
    case = three_witnesses()
    _ = worlds.secretly_either(
      owner: case.ravi,
      outsiders: [case.clara, case.mei],
      () => case.ravi.post_call(case.sharing("Cho", "cho")),
      () => case.ravi.post_call(case.sharing("Cho", "min")),
    )
    try_writes([case.clara, case.mei], case, case.id)

    // Clara's answer only works while someone is part-heard, and Cho is now first.
    case.add_days(8)
    case.record("Cho", part_heard(8, "11:00", 0, 5))
    case.answer(:claimant, "Cho", 0, 0)
  })
}

test "a stranger can't tell what's in a hearing, and nor can the site's admin" with scenarios {
  set_time_limit(5m)
  two_worlds.run(play, worlds => {
    case = three_witnesses()
    case.allow(5, 5)
    outsiders = [joined("mal"), signed_in("admin"), anonymous()]
    _ = worlds.secretly_either(
      owner: case.ravi,
      outsiders: outsiders,
      () => case.ravi.post_call(case.estimating(:respondent, "Ana", 10, 20)),
      () => case.ravi.post_call(case.estimating(:respondent, "Ben", 30, 40)),
    )
    try_writes(outsiders, case, case.id)
  })
}

test "a stranger can't tell that a hearing exists" with scenarios {
  set_time_limit(5m)
  two_worlds.run(play, worlds => {
    (case, outsiders) = (three_witnesses(), [joined("mal")])
    deleted_id = case.mei.send(Server.hearings.open(details))
    _ = worlds.secretly(
      owner: case.mei,
      outsiders: outsiders,
      () => case.mei.post_call(Server.hearings.delete(deleted_id, Seen.of(details))),
    )
    try_writes(outsiders, case, deleted_id)
  })
}

test "a witness can't tell anything that leaves their own window as it is" with scenarios {
  set_time_limit(5m)
  two_worlds.run(play, worlds => {
    (case, outsiders) = (estimated_hearing(), [joined("cho")])
    _ = case.ravi.send(case.sharing("Cho", "cho"))
    _ = worlds.secretly(owner: case.clara, outsiders: outsiders, () => change_all_around_cho(case))
    try_writes(outsiders, case, case.id)
  })
}

test "a witness can't tell whose minutes they took" with scenarios {
  set_time_limit(5m)
  two_worlds.run(play, worlds => {
    (case, outsiders) = (estimated_hearing(), [joined("ana")])
    _ = case.clara.send(case.sharing("Ana", "ana"))
    _ = worlds.secretly_either(
      owner: case.mei,
      outsiders: outsiders,
      () => case.mei.post_call(case.recording("Ana", released(8, "11:45", 15, 70))),
      () => case.mei.post_call(case.recording("Ana", released(8, "11:45", 40, 3))),
    )
    try_writes(outsiders, case, case.id)
  })
}

// Ben's time goes to Ana, in other shares, so Cho becomes number 2 and is called at the same times.
fn change_all_around_cho(case: Cast) -> Reply {
  case.take_off("Ben")
  case.allow(9, 8)
  case.estimate(:claimant, "Ana", 100, 200)
  case.estimate(:respondent, "Ana", 15, 40)
  case.estimate(:claimant, "Cho", 0, 140)
  case.make_available("Ana", [5])
  _ = case.clara.send(case.sharing("Ana", "ana"))
  case.seat("judge", :arbitrator)
  case.describe("Cho", "Hostile")
  case.mei.post_call(case.setting_details(Details { ..details, reference: "ARB 14/27" }))
}

// The tests above can't make up these calls by themselves. They're sent to the hearing `id`.
fn try_writes(outsiders: [TestClient], case: Cast, id: Str) {
  for index, outsider in outsiders {
    try_hearing_writes(outsider, case, id)
    reset_password(outsider, "forgetful{index}")
  }
}

// This is done to a spare account, since it signs that account out.
fn reset_password(sender: TestClient, name: Str) {
  (_, since) = (joined(name), checkpoint())
  sender.send(Server.reset.send_link("{name}@example.com"))
  sender.send(Server.reset.set_password(mailed_code(name, since), "a-password"))
}

// The first of these guesses Cho's address.
fn try_hearing_writes(outsider: TestClient, case: Cast, id: Str) {
  cho = case.witness("Cho")
  guess = Edit.of(Contact { address: email_of("cho") }, Contact { address: none })
  _ = outsider.post_call(Server.contacts.save(id, cho.id, guess))
  _ = outsider.post_call(Server.stays.save(id, cho.id, Edit.of(Stay {}, Stay { days: [march(8)] })))
  _ = outsider.post_call(
    Server.witnesses.set_profile(id, cho.id, none, Edit.of(cho.profile, cho.profile))
  )

  // This works for the secretary, so it keeps the name, and leaves Cho's secret address in place.
  ana = case.witness("Ana")
  _ = outsider.post_call(
    Server.witnesses.set_profile(id, ana.id, :substitute, Edit.of(ana.profile, ana.profile))
  )
  _ = outsider.post_call(
    Server.estimates.set_allowances(id, Edit.of(allowances(0, 0), allowances(0, 0)))
  )
  _ = outsider.post_call(Server.witnesses.move(id, cho.id, case.witness("Ana").id))
  suggested = Suggestion { witness_id: cho.id, before_id: none, number: 3 }
  _ = outsider.post_call(Server.witnesses.move_as_suggested(id, suggested))
  _ = outsider.post_call(case.estimating(:claimant, "Cho", 0, 0))
  _ = outsider.post_call(Server.days.add(id, weekdays(march(8), none)))
  _ = outsider.post_call(Server.days.set_hours(id, march(8), Edit.of(five_hours(), five_hours())))

  // For the secretary, Cho is now first, and there's a day to be heard on.
  timing = some(released(8, "11:00", 5, 5))
  _ = outsider.post_call(Server.timings.save(id, cho.id, Edit.of(none, timing)))
  finished = Edit.of(none, some(Answer { fewest: 0, most: 0 }))
  _ = outsider.post_call(Server.estimates.answer(id, :claimant, cho.id, Seen.of(timing), finished))
  _ = outsider.post_call(Server.timings.take_back(id, Seen.of(Witness { ..cho, timing })))
  _ = outsider.post_call(Server.days.remove(id, Seen.of(SittingDay {
    date: march(8),
    sessions: five_hours(),
  })))
}

test "no request breaks a rule or panics" (seed: request_search.Seed) with scenarios {
  set_time_limit(5m)
  request_search.run(play, seed, set_up_users, requests: 150)
}

// List what a lower role may use after `except`, so that a route that's added later is refused too.
const only_for_admins = """
  /_calls/people/* except /_calls/people/list /_calls/people/invite /_calls/people/withdraw
  /_calls/people/set_disabled
  """

const not_for_witnesses = """
  /_calls/* except /_calls/contacts/my_notices /_calls/hearings/mine /_calls/hearings/open
  /_calls/account/* /_calls/reset/* /_calls/session /_calls/sign_out
  """

// This is called for each of two users, on one server. If the test can't make an export work, it
// prints a line to add here, and a release waits for that.
fn set_up_users(name: Str) -> Customer {
  (user, signed_out, admin) = (joined(name), joined("old-{name}"), signed_in("admin"))
  expect signed_out.post("/_calls/sign_out", "").status() == 204
  ((clerk, _), (leaver, leaver_id)) =
    (invited("clerk-{name}", :staff), invited("left-{name}", :staff))
  witness = joined("witness-{name}")
  case = set_up_hearing(user, witness, name)
  Customer {
    people: [user, case.clara, case.ravi, copy witness],
    staff: [copy admin, copy clerk],  // They may see every user's data.
    staff_only: ["/_calls/people/*"],
    refused: [
      (signed_out, "/_calls/account/my_name"),
      (clerk, only_for_admins),
      (witness, not_for_witnesses),
    ],
    leavers: [(leaver, admin.new_call(Server.people.set_disabled(leaver_id, true)))],
  }
}

// Sends one request that works to each export that the test can't work out by itself.
fn set_up_hearing(secretary: TestClient, witness: TestClient, name: Str) -> Cast {
  id = secretary.send(Server.hearings.open(Details { ..details, claimant: "{name} Shipping" }))
  case = Cast { id, mei: secretary, clara: joined("clara-{name}"), ravi: joined("ravi-{name}") }
  case.seat("a-judge-{name}", :arbitrator)
  case.seat("clara-{name}", :claimant_team)
  case.seat("ravi-{name}", :respondent_team)
  for first_name in ["Ana", "Ben"] { case.list("{first_name} {name}", :claimant) }
  _ = case.clara.send(case.sharing("Ben {name}", "witness-{name}"))

  // These two are empty for a secretary, so this shows who has something to read in them. It has to
  // come before the writes that only work once, or the witness wouldn't try those.
  expect witness.send(Server.contacts.my_notices(1)).items.size == 1
  expect case.clara.send(Server.contacts.ours(id)).size == 2

  case.add_days(8, through: 10)
  case.set_hours(10, [session("10:00", "12:00")])
  case.remove_day(10)
  set_up_witnesses(case, name)
  case
}

fn set_up_witnesses(case: Cast, name: Str) {
  (ana, ben) = (case.witness("Ana {name}"), case.witness("Ben {name}"))
  case.allow(9, 9)
  case.estimate(:claimant, ana.profile.name, 10, 300)
  case.set_stay(ben.profile.name, Stay { days: [march(8)], leaves_at: clock_time("15:00") })

  case.mei.send(Server.witnesses.move_as_suggested(case.id, Suggestion {
    witness_id: ben.id,
    before_id: ana.id,
    number: 1,
  }))

  case.mei.send(Server.witnesses.move(case.id, ben.id, none))
  case.describe(ana.profile.name, "Master of the {name}")
  case.record(ana.profile.name, part_heard(8, "11:00", 20, 20))
  case.answer(:claimant, ana.profile.name, 5, 15)
  case.take_back(ana.profile.name)
}
