import tasks
import test_tabs { css }
import server/scenarios { becomes_true, wait }
import ../share/samples { part_heard, released }
import ./account { joined }
import ./cast {
  Cast, allowances, ana_released, cho_part_heard, estimated_hearing, ready_hearing, three_witnesses,
}
import ./main { play }
import ./plans
import ./witnesses

with scenarios

fn longest_total(case: Cast) -> Int {
  case.clara.send(Server.estimates.my_sheet(case.id)).sum(line => line.longest else 0)
}

test "a side can use its whole allowance, and not a minute more" {
  play(() => {
    case = three_witnesses()
    case.allow(3, 9)
    case.estimate(:claimant, "Ana", 10, 60)
    expect case.estimate(:claimant, "Cho", 10, 121) fails e
      and e.message.contains("add up to 3h 1m, which is 1m more than your allowance")
    case.estimate(:claimant, "Cho", 10, 120)
    case.estimate(:respondent, "Ana", 540, 540)
    expect longest_total(case) == 180
  })
}

test "nobody but a side's own team can save its estimates" {
  play(() => {
    case = three_witnesses()
    case.allow(3, 3)
    case.seat("judge", :arbitrator)
    saving = case.estimating(:claimant, "Ana", 10, 20)
    for other in [case.ravi, case.mei, joined("judge")] {
      expect other.send(saving) fails e and e.message == "Only the claimant's team can do that."
    }

    expect joined("mal").send(saving) fails e and e.kind is :not_found
    expect longest_total(case) == 0
  })
}

test "an estimate that's backward or half given is refused" {
  play(() => {
    case = three_witnesses()
    case.allow(3, 3)
    expect case.estimate(:claimant, "Ben", 21, 20) fails e
      and e.message == "Your shortest estimate for Ben is more than your longest."
    expect case.estimate(:claimant, "Ben", 20, none) fails e
      and e.message == "Give both a shortest and a longest estimate for Ben."
  })
}

test "an allowance can't be cut below its side's estimates, until a witness's time is freed" {
  play(() => {
    case = three_witnesses()
    case.allow(3, 3)
    case.estimate(:respondent, "Ana", 30, 30)
    case.estimate(:respondent, "Ben", 60, 120)
    expect case.allow(3, 2) fails e
      and e.message.starts_with("The respondent's longest estimates already add up to 2h 30m.")
    case.take_off("Ana")
    case.allow(3, 2)
  })
}

test "the record has each change to an estimate, but not a save that changes nothing" {
  play(() => {
    case = three_witnesses()
    case.allow(3, 4)
    for longest in [20, 90, 90] { case.estimate(:claimant, "Ana", 10, longest) }
    case.estimate(:claimant, "Ana", none, none)
    expect case.entries()[..4] == [
      "Withdrew the estimate for Ana.",
      "Changed Ana from 10–20 min to 10–90 min.",
      "Estimated 10–20 min for Ana.",
      "Allowed the claimant 3h and the respondent 4h.",
    ]
  })
}

test "when two colleagues and the secretary all go for the same hours, just one gets them" {
  play(() => {
    case = three_witnesses()
    case.allow(3, 3)
    case.seat("colin", :claimant_team)
    colin = joined("colin")
    (first, second) =
      (case.estimating(:claimant, "Ana", 0, 120), case.estimating(:claimant, "Ben", 0, 120))
    cut = case.allowing(allowances(1, 3))
    simulate(only: [], () => {
      replies = tasks.map_index(3, i => match i {
        0 => case.clara.post_call(first)
        1 => colin.post_call(second)
        else => case.mei.post_call(cut)
      })

      expect replies.count(reply => reply.status() == 200) == 1
      expect replies.all(reply => reply.status() < 500)
      expect longest_total(case) == if replies[2].status() == 200 { 0 } else { 120 }
    })
  })
}

test "an estimate is saved and recorded once, even if the server crashes or its disk fails" {
  play(() => {
    case = three_witnesses()
    case.allow(3, 3)
    saving = case.estimating(:claimant, "Ana", 10, 20)
    same_call = case.clara.with_header("idempotency-key", "first-estimate")
    _ = simulate(() => same_call.post_call(saving))
    _ = same_call.send(saving)
    lines = case.ravi.send(Server.record.newest(case.id, none)).lines
    expect longest_total(case) == 20 and lines.count(line => line.name == "clara") == 1
  })
}

// ## Once time is recorded

test "time that's saved on one witness can be spent on another, and then has to be given back" {
  play(() => {
    case = ana_released()
    expect case.estimate(:claimant, "Cho", 80, 226) fails e
      and e.message
        == "That would put the claimant 1m over its allowance, with 15m used and 4h 46m planned. Nothing was saved."
    case.estimate(:claimant, "Cho", 80, 225)

    too_long = "The claimant's longest estimates for the witnesses who aren't released would add up to 5h 15m,"
    expect case.take_back("Ana") fails e and e.message.starts_with(too_long)
    expect case.record("Ana", part_heard(8, "11:45", 15, 70)) fails e
      and e.message.starts_with(too_long)
    case.estimate(:claimant, "Cho", 80, 210)
    case.take_back("Ana")
    expect case.plan().estimate(:claimant, case.witness("Ana"))
      == Estimate { shortest: 10, longest: 30 }
  })
}

test "a cut that's too deep for both sides is refused for the claimant, with any time that it used"
    with test_tabs {
  play(() => {
    case = ready_hearing()
    expect case.allow(3, 3) fails e
      and e.message
        == "The claimant's longest estimates already add up to 3h 50m. Its team has to shorten them before you can allow it less."
    case.record("Ana", released(8, "11:45", 15, 70))
    expect case.allow(3, 3) fails e
      and e.message
        == "That would put the claimant 35m over its allowance, with 15m used and 3h 20m planned. Nothing was saved."
    case.allow(4, 3)
    expect case.open(case.mei, "estimates").texts(css(".allowance strong"))
      == ["25m to spare", "20m to spare"]
  })
}

fn respondent_over_by(case: Cast) -> Int {
  saved = case.plan()
  saved.hearing.over_by(:respondent, saved.estimates.respondent)
}

test "an overrun is recorded, and no save can then make it worse" {
  play(() => {
    case = ready_hearing()
    before = case.plan().estimates
    case.record("Ana", released(8, "15:00", 10, 225))
    expect respondent_over_by(case) == 15 and case.plan().estimates == before

    worse = "That would put the respondent 16m over its allowance"
    expect case.estimate(:respondent, "Cho", 20, 61) fails e and e.message.starts_with(worse)
    cut = BySide { ..allowances(5, 5), respondent: Allowance { hours: 4, minutes: 59 } }
    expect case.mei.send(case.allowing(cut)) fails e and e.message.starts_with(worse)

    case.allow(6, 5)
    case.estimate(:respondent, "Cho", 25, 60)
    case.estimate(:respondent, "Cho", 20, 50)
    expect respondent_over_by(case) == 5
  })
}

test "a part-heard witness's whole estimate has to fit, even if it puts its side no further over" {
  play(() => {
    case = ready_hearing()
    case.record("Ana", part_heard(8, "15:00", 10, 225))
    expect case.estimate(:respondent, "Ana", 60, 211) fails e
      and e.message.starts_with("The respondent's longest estimates for the witnesses who aren't")
    case.estimate(:respondent, "Ana", 60, 210)
    expect respondent_over_by(case) == 15
  })
}

test "a released witness's estimate isn't changed, withdrawn or left out" {
  play(() => {
    case = ana_released()
    before = (case.plan(), case.entries())
    for (shortest, longest) in [(some(5), some(5)), (none, none), (some(5), none)] {
      case.estimate(:claimant, "Ana", shortest, longest)
    }

    sheet = case.clara.send(Server.estimates.my_sheet(case.id))
    _ = case.clara.send(Server.estimates.save(case.id, :claimant, Edit.of(sheet, sheet[1..])))
    expect (case.plan(), case.entries()) == before
  })
}

// ## Through the page

test "the secretary sets the allowances, and is warned if they're more than the sittings"
    with test_tabs {
  play(() => {
    case = estimated_hearing()
    tab = case.open(case.mei, "estimates")
    expect tab.count(css("main input")) == 0
    expect tab.texts(css(".estimate"))
      == ["10–30 min", "60–120 min", "15–60 min", "30 min", "80–140 min", "20–60 min"]
    expect tab.attribute(css(".respondent .gauge > div"), "style") == "width: 70%;"
    tab.click("Set allowances")
    tab.type("Respondent's hours", "6")
    tab.type("Respondent's minutes", "15")
    expect tab.is_visible("Together, that's 1h 15m more than the tribunal sits.")
    tab.click("Save")
    expect tab.texts(css(".allowance strong")) == ["1h 10m left", "2h 45m left"]
    expect tab.texts(css(".allowance small"))
      == ["Longest estimates: 3h 50m of 5h", "Longest estimates: 3h 30m of 6h 15m"]
  })
}

test "a side that's allowed nothing is shown that, and can't estimate a minute" with test_tabs {
  play(() => {
    case = ready_hearing()
    for name in ["Ana", "Ben", "Cho"] { case.estimate(:respondent, name, none, none) }
    case.allow(5, 0)
    tab = case.open(case.ravi, "estimates")
    expect tab.texts(css(".allowance.respondent > :is(strong, small)"))
      == ["No allowance yet", "Longest estimates: 0m of 0m", "3 still to enter"]
    expect case.estimate(:respondent, "Ana", 0, 1) fails e
      and e.message
        == "Your longest estimates add up to 1m, which is 1m more than your allowance. Nothing was saved."
  })
}

test "a team's printout has the figures that its windows follow, in place of its fields"
    with test_tabs {
  play(() => {
    case = estimated_hearing()
    tab = case.open(case.ravi, "estimates")
    tab.type("Longest for Ana", "180")
    tab.type("Shortest for Cho", "")
    tab.type("Longest for Cho", "")
    expect tab.texts(css(".estimate")) == ["10–30 min", "15–60 min", "80–140 min"]

    tab.set_printing(true)
    expect tab.texts(css(".estimate"))
      == ["10–30 min", "60–180 min", "15–60 min", "30 min", "80–140 min"]
    expect tab.is_visible("Not entered") and not tab.is_visible("Longest for Ana")
    expect tab.texts(css(".latest")) == ["Mon 8 Mar, 10:00", "Mon 8 Mar, 14:30", "Tue 9 Mar, 10:00"]
    expect tab.has_text(css(".sheet footer"), "These windows are a preview")
  })
}

test "a team previews its change, which the other side sees once it's saved" with test_tabs {
  play(() => {
    case = estimated_hearing()
    (ours, theirs) = (case.open(case.ravi, "estimates"), case.open(case.clara, "estimates"))
    expect ours.value("Longest for Ana") == "120" and ours.count(css("main input")) == 6
    ours.type("Longest for Ana", "180")
    moved: List<Text> = ["Mon 8 Mar, 10:00", "Mon 8 Mar, 14:30", "Tue 9 Mar, 10:00"]
    expect ours.texts(css(".latest")) == moved and ours.is_visible("30m left")
    wait(15s)
    expect theirs.texts(css(".latest"))
      == ["Mon 8 Mar, 10:00", "Mon 8 Mar, 12:30", "Mon 8 Mar, 15:00"]

    ours.set_network(:lost_reply(1))
    ours.click("Save estimates")
    expect becomes_true(45s, () => ours.is_visible("Your estimates are saved."))
    expect becomes_true(15s, () => theirs.texts(css(".latest")) == moved)
    expect theirs.is_visible("60–180 min")
  })
}

test "a team that's over its allowance keeps its typing, and can move time or discard it"
    with test_tabs {
  play(() => {
    case = estimated_hearing()
    tab = case.open(case.clara, "estimates")
    tab.type("Longest for Ana", "110")
    tab.click("Save estimates")
    expect tab.has_text(css("form"), "10m more than your allowance") and tab.is_visible("10m over")

    if each(true, false) {
      tab.type("Longest for Cho", "130")
      tab.click("Save estimates")
      expect longest_total(case) == 300
    } else {
      tab.click("Discard")
      expect tab.value("Longest for Ana") == "30" and tab.is_visible("1h 10m left")
    }
  })
}

test "typing stays with its witness while the order changes and a colleague saves" with test_tabs {
  play(() => {
    case = estimated_hearing()
    tab = case.open(case.clara, "estimates")
    tab.type("Longest for Ana", "35")
    case.mei.send(Server.witnesses.move(case.id, case.witness("Ana").id, none))
    case.estimate(:claimant, "Ben", 15, 61)
    expect becomes_true(15s, () => tab.value("Longest for Ben") == "61")

    // The first press is stopped, to point out what the colleague changed.
    for _ in 0..2 { tab.click("Save estimates") }
    expect case.clara.send(Server.estimates.my_sheet(case.id)).map(line => line.longest)
      == [35, 61, 140]
  })
}

test "a team can't set the allowances" with test_tabs {
  play(() => {
    case = estimated_hearing()
    expect not case.open(case.clara, "estimates").is_visible("Set allowances")
    expect case.clara.send(case.allowing(allowances(9, 5))) fails e and e.kind is :forbidden
  })
}

test "a team keeps its typing while the secretary swaps one witness for another" with test_tabs {
  play(() => {
    case = estimated_hearing()
    tab = case.open(case.clara, "estimates")
    tab.type("Longest for Ana", "35")
    case.take_off("Ben")
    case.list("Dev", :respondent)
    expect becomes_true(15s, () => tab.texts(css(".witness strong")) == ["Ana", "Cho", "Dev"])
    expect tab.count(css(".allowance small", text: "1 still to enter")) == 2

    tab.type("Shortest for Dev", "0")
    tab.type("Longest for Dev", "0")

    // The form asks before it saves over a list that has changed.
    tab.click("Save estimates")
    tab.click("Keep mine")
    tab.click("Save estimates")
    expect case.clara.send(Server.estimates.my_sheet(case.id)).map(line => line.longest)
      == [35, 140, 0]
  })
}

test "a team can still save if a witness whom it was estimating is taken off the list"
    with test_tabs {
  play(() => {
    case = estimated_hearing()
    tab = case.open(case.clara, "estimates")
    tab.type("Longest for Ana", "35")
    tab.type("Longest for Ben", "65")
    case.take_off("Ben")
    expect becomes_true(15s, () => tab.texts(css(".witness strong")) == ["Ana", "Cho"])

    tab.click("Save estimates")
    tab.click("Keep mine")
    tab.click("Save estimates")
    expect longest_total(case) == 35 + 140
  })
}

// What's done to one witness's row while Clara has the form open.
type Meanwhile = nothing | removed | moved | relisted | estimated_by_colleague
type Row = Int where 0 <= it <= 2

fn interfere(case: Cast, name: Str, meanwhile: Meanwhile) {
  witness = case.witness(name)
  match meanwhile {
    :nothing => {}
    :removed | :relisted => case.take_off(name)
    :moved => case.mei.send(Server.witnesses.move(case.id, witness.id, none))
    :estimated_by_colleague => case.estimate(:claimant, name, 1, 2)
  }

  if meanwhile is :relisted { case.list(name, witness.side) }
}

test "whatever others do meanwhile, a team can save the figures that its form shows" (
  rows: [Meanwhile; 3],
  contested: Row,
  keeps_own: Bool,
) with test_tabs {
  set_time_limit(2m)
  play(() => {
    (case, names) = (estimated_hearing(), ["Ana", "Ben", "Cho"])
    case.allow(9, 9)
    tab = case.open(case.clara, "estimates")
    for at, row in rows {
      if at == contested or row is :nothing { tab.type("Longest for {names[at]}", "{100 + at}") }
    }

    for at, row in rows { interfere(case, names[at], row) }
    wait(15s)
    if rows.all(row => row is :removed) {
      expect tab.is_visible("The secretary hasn't listed any witnesses yet.")
      expect not tab.is_visible("Save estimates")
      return
    }

    tab.click("Save estimates")
    answer = if keeps_own { "Keep mine" } else { "Use theirs" }
    if tab.is_visible(answer) { tab.click(answer) }

    listed = tab.texts(css(".witness strong"))
    shown = listed.map(name => tab.value("Longest for {name}").to_int())
    tab.click("Save estimates")
    saved = case.ravi.send(Server.plans.get(case.id))
    expect saved.hearing.witnesses.map(
      it => saved.estimate(:claimant, it).map(given => Int(given.longest))
    ) == shown
    expect not tab.is_visible("Discard")
  })
}

test "the meters have each side's time used, left and planned, and follow a preview"
    with test_tabs {
  play(() => {
    case = ana_released()
    tab = case.open(case.clara, "estimates")
    expect tab.texts(css(".allowance small")) == [
      "15m used · 4h 45m left of 5h · 3h 20m planned",
      "1h 10m used · 3h 50m left of 5h · 1h 30m planned",
    ]
    expect tab.texts(css(".allowance strong")) == ["1h 25m to spare", "2h 20m to spare"]
    expect tab.count(css("main input")) == 4 and tab.is_visible("10–30 min")

    tab.type("Longest for Ben", "146")
    expect tab.texts(css(".allowance.over strong")) == ["1m over"]
    expect tab.texts(css(".latest")) == ["–", "Mon 8 Mar, 11:45", "Mon 8 Mar, 15:41"]
  })
}

test "a team can change its estimate for a part-heard witness's whole appearance" with test_tabs {
  play(() => {
    case = cho_part_heard()
    tab = case.open(case.ravi, "estimates")
    expect tab.texts(css(".allowance strong + * + small")) == [
      "2h 5m used · 2h 55m left of 5h · 1h 20m planned",
      "2h 5m used · 2h 55m left of 5h · 35m planned",
    ]
    tab.type("Longest for Cho", "70")
    tab.click("Save estimates")
    expect case.open(case.mei, "estimates").texts(css(".latest"))[3] == "Tue 9 Mar, 12:05"
  })
}

test "a team that was estimating a witness when they were released can save the rest"
    with test_tabs {
  (is_stale, longest) = each((true, "5"), (false, "5"), (false, "five"))
  play(() => {
    case = ready_hearing()
    case.estimate(:respondent, "Ana", none, none)
    tab = case.open(case.ravi, "estimates")
    expect tab.texts(css("td .badge")) == ["Provisional", "Provisional", "Provisional"]
    for (name, from, to) in [("Ana", "5", longest), ("Cho", "25", "60")] {
      tab.type("Shortest for {name}", from)
      tab.type("Longest for {name}", to)
    }

    if is_stale {
      tab.set_network(:late_request(5s))
      tab.click("Save estimates")
    }

    case.record("Ana", released(8, "11:45", 15, 70))
    wait(15s)
    if not is_stale { tab.click("Save estimates") }
    expect tab.texts(css("td .badge")) == ["Released", "Clear", "Clear"]
    expect tab.is_visible("Not entered") and not tab.is_visible("Discard")

    saved = case.plan()
    expect saved.estimate(:respondent, case.witness("Ana")) is none
    expect saved.estimate(:respondent, case.witness("Cho"))
      == Estimate { shortest: 25, longest: 60 }
  })
}
