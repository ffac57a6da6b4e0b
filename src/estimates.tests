import calls { Seen }
import tasks
import server/scenarios
import ./account { joined }
import ./cast { Cast, allowances, three_witnesses }
import ./main { play }

with scenarios

fn longest_total(case: Cast) -> Int {
  case.clara.send(Server.estimates.my_sheet(case.id)).sum(line => line.longest else 0)
}

test "a side can use its whole allowance, and not a minute more" {
  play(() => {
    case = three_witnesses()
    case.allow(3, 9)
    case.estimate(:claimant, "Ana", 10, 60)
    expect case.estimate(:claimant, "Cho", 10, 121) fails e
      and e.message.contains("add up to 3h 1m, which is 1m more than your allowance")
    case.estimate(:claimant, "Cho", 10, 120)
    case.estimate(:respondent, "Ana", 540, 540)
    expect longest_total(case) == 180
  })
}

test "nobody but a side's own team can save its estimates" {
  play(() => {
    case = three_witnesses()
    case.allow(3, 3)
    case.seat("judge", :arbitrator)
    saving = case.estimating(:claimant, "Ana", 10, 20)
    for other in [case.ravi, case.mei, joined("judge")] {
      expect other.send(saving) fails e and e.message == "Only the claimant's team can do that."
    }

    expect joined("mal").send(saving) fails e and e.kind is :not_found
    expect longest_total(case) == 0
  })
}

test "an estimate that's backward or half given is refused" {
  play(() => {
    case = three_witnesses()
    case.allow(3, 3)
    expect case.estimate(:claimant, "Ben", 21, 20) fails e
      and e.message == "Your shortest estimate for Ben is more than your longest."
    expect case.estimate(:claimant, "Ben", 20, none) fails e
      and e.message == "Give both a shortest and a longest estimate for Ben."
  })
}

test "an allowance can't be cut below its side's estimates, until a witness's time is freed" {
  play(() => {
    case = three_witnesses()
    case.allow(3, 3)
    case.estimate(:respondent, "Ana", 30, 30)
    case.estimate(:respondent, "Ben", 60, 120)
    expect case.allow(3, 2) fails e
      and e.message.starts_with("The respondent's longest estimates already add up to 2h 30m.")
    case.mei.send(Server.witnesses.remove(case.id, Seen.of(case.witness("Ana"))))
    case.allow(3, 2)
  })
}

test "the record has each change to an estimate, but not a save that changes nothing" {
  play(() => {
    case = three_witnesses()
    case.allow(3, 4)
    for longest in [20, 90, 90] { case.estimate(:claimant, "Ana", 10, longest) }
    case.estimate(:claimant, "Ana", none, none)
    expect case.ravi.send(Server.record.newest(case.id, none)).lines[..4].map(line => line.text)
      == [
        "Withdrew the estimate for Ana.",
        "Changed Ana from 10–20 min to 10–90 min.",
        "Estimated 10–20 min for Ana.",
        "Allowed the claimant 3h and the respondent 4h.",
      ]
  })
}

test "when two colleagues and the secretary all go for the same hours, just one gets them" {
  play(() => {
    case = three_witnesses()
    case.allow(3, 3)
    case.seat("colin", :claimant_team)
    colin = joined("colin")
    (first, second) =
      (case.estimating(:claimant, "Ana", 0, 120), case.estimating(:claimant, "Ben", 0, 120))
    cut = Server.estimates.set_allowances(case.id, Edit.of(allowances(3, 3), allowances(1, 3)))
    simulate(only: [], () => {
      replies = tasks.map_index(3, i => match i {
        0 => case.clara.post_call(first)
        1 => colin.post_call(second)
        else => case.mei.post_call(cut)
      })

      expect replies.count(reply => reply.status() == 200) == 1
      expect replies.all(reply => reply.status() < 500)
      expect longest_total(case) == if replies[2].status() == 200 { 0 } else { 120 }
    })
  })
}

test "an estimate is saved and recorded once, even if the server crashes or its disk fails" {
  play(() => {
    case = three_witnesses()
    case.allow(3, 3)
    saving = case.estimating(:claimant, "Ana", 10, 20)
    same_call = case.clara.with_header("idempotency-key", "first-estimate")
    _ = simulate(() => same_call.post_call(saving))
    _ = same_call.send(saving)
    lines = case.ravi.send(Server.record.newest(case.id, none)).lines
    expect longest_total(case) == 20 and lines.count(line => line.name == "clara") == 1
  })
}
