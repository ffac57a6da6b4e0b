// A server that refused everything, or saved the wrong figures, would keep the store's rules too.
// So this plays generated changes on the server and on a plain model of NOTES.md, and compares
// them.
import calls { Edit, Seen }
import server/scenarios { Reply, TestClient, kill, start }
import ../share/estimate { Estimate }
import ../share/hearing { Profile }
import ../share/parties { Side }
import ../share/samples { march }
import ../share/stay { Stay }
import ./account { joined }
import ./cast { Cast, allowances, email_of, three_witnesses }
import ./contacts { Contact }
import ./estimates
import ./main { play }
import ./plans
import ./record
import ./stays
import ./witnesses { Renaming }

// Small numbers often reach an allowance exactly, or repeat what's already saved.
type Few = Int where 0 <= it <= 3
type Person = mei | clara | ravi | judge | cho

type Change =
  | list(side: Side)
  | remove
  | move_last
  | rename(answer: Renaming?)
  | describe
  | allow(claimant_hours: Few, respondent_hours: Few)
  | estimate(side: Side, hours: (Few, Few)?)
  | give_day(after_monday: Few)
  | share(is_shared: Bool)

// With no `sender`, it's sent by whoever may send it. `at` picks a witness by their place.
data Step { change: Change, at: Few, sender: Person? }

// `hours` has each side's shortest and longest estimate, with the claimant's first.
data Line {
  name: Text,
  side: Side,
  description: Text = "",
  hours: [(Int, Int)?; 2] = [none, none],
  day: Int? = none,
  is_shared: Bool = false,
}

data Model { lines: List<Line>, allowed: [Int; 2] }

fn Model.after(self, change: Change, at: Int, new_name: Str) -> Model {
  var next = copy self
  match change {
    :list(side) => next.lines.push(Line { name: new_name, side })
    :remove => _ = next.lines.remove(at)
    :move_last => next.lines = @lines[..at] + @lines[at + 1..] + [@lines[at]]
    :rename(some(:substitute)) => next.lines[at] = Line { name: new_name, side: @lines[at].side }
    :rename(_) => next.lines[at] = Line { ..@lines[at], name: new_name, description: "" }
    :describe => next.lines[at].description = new_name
    :allow(claimant, respondent) => next.allowed = [claimant, respondent]
    :estimate(side, hours) =>
      next.lines[at].hours[Int(side)] = hours.map(it => (Int(it.0), Int(it.1)))
    :give_day(after_monday) => next.lines[at].day = 8 + after_monday
    :share(is_shared) => next.lines[at].is_shared = is_shared
  }

  next
}

fn Model.is_valid(self) -> Bool {
  [0, 1].all(side => {
    given = @lines.filter_map(line => line.hours[side])
    given.all(it => it.0 <= it.1) and given.sum(it => it.1) <= @allowed[side]
  })
}

fn Model.who_may(self, change: Change, at: Int) -> Person {
  side = match change {
    :estimate(estimating, _) => estimating
    :give_day(_) | :share(_) => @lines[at].side
    else => return :mei
  }

  if side is :claimant { :clara } else { :ravi }
}

fn send(sender: TestClient, case: Cast, change: Change, line: Line, new_name: Str) -> Reply {
  (id, saved, witness) =
    (case.id, case.mei.send(Server.plans.get(case.id)), case.witness(line.name))
  match change {
    :list(side) =>
      sender.post_call(Server.witnesses.add(id, Profile { name: new_name, description: "" }, side))
    :remove => sender.post_call(Server.witnesses.remove(id, Seen.of(witness)))
    :move_last => sender.post_call(Server.witnesses.move(id, witness.id, none))
    :rename(answer) => {
      edited = Edit.of(witness.profile, Profile { name: new_name, description: "" })
      sender.post_call(Server.witnesses.set_profile(id, witness.id, answer, edited))
    }
    :describe => {
      edited = Edit.of(witness.profile, Profile { name: line.name, description: new_name })
      sender.post_call(Server.witnesses.set_profile(id, witness.id, none, edited))
    }
    :allow(claimant, respondent) => {
      edited = Edit.of(saved.hearing.allowances, allowances(claimant, respondent))
      sender.post_call(Server.estimates.set_allowances(id, edited))
    }
    :estimate(side, hours) => {
      (shortest, longest) = (hours.map(it => 60 * it.0), hours.map(it => 60 * it.1))
      sender.post_call(case.estimating(side, line.name, shortest, longest))
    }
    :give_day(after_monday) => {
      edited = Edit.of(saved.stay(witness), Stay { days: [march(8 + after_monday)] })
      sender.post_call(Server.stays.save(id, witness.id, edited))
    }
    :share(is_shared) => {
      edited = Edit.of(contact(line.is_shared), contact(is_shared))
      sender.post_call(Server.contacts.save(id, witness.id, edited))
    }
  }
}

fn contact(is_shared: Bool) -> Contact {
  Contact { address: if is_shared { email_of("cho") } else { none } }
}

fn read_back(case: Cast, judge: TestClient, cho: TestClient) -> Model {
  (saved, notices) =
    (judge.send(Server.plans.get(case.id)), cho.send(Server.contacts.my_notices(1)).items)
  lines = saved.hearing.witnesses.map(it => Line {
    name: it.profile.name,
    side: it.side,
    description: it.profile.description,
    hours: [
      in_hours(saved.estimates.claimant.get(it.id)),
      in_hours(saved.estimates.respondent.get(it.id)),
    ],
    day: saved.stay(it).days.first().map(date => Int(date.day)),
    is_shared: notices.any(notice => notice.name == it.profile.name),
  })

  expect notices.size == lines.count(line => line.is_shared)
  allowed = saved.hearing.allowances
  Model { lines, allowed: [allowed.claimant.hours, allowed.respondent.hours] }
}

fn in_hours(given: Estimate?) -> (Int, Int)? {
  given.map(it => (it.shortest / 60, it.longest / 60))
}

test "the server accepts, saves and records just what a plain model does" (steps: [Step; 12])
    with scenarios {
  set_time_limit(2m)
  play(() => {
    (case, judge, cho) = (three_witnesses(), joined("judge"), joined("cho"))
    case.seat("judge", :arbitrator)
    case.allow(3, 3)
    clients = [case.mei, case.clara, case.ravi, judge, cho]
    var model = read_back(case, judge, cho)
    var entries = judge.send(Server.record.newest(case.id, none)).lines.size
    for number, step in steps {
      if model.lines.is_empty() { break }
      (at, new_name) = (step.at % model.lines.size, Text("Witness {number}"))
      (rightful, wanted) = (model.who_may(step.change, at), model.after(step.change, at, new_name))
      sender = step.sender else rightful
      status = send(clients[Int(sender)], case, step.change, model.lines[at], new_name).status()
      is_valid = wanted.is_valid() and step.change is not :rename(none)
      expect status == status_for(sender, sender == rightful, is_valid)

      if status == 200 and wanted != model {
        model = wanted
        entries += 1
        newest = judge.send(Server.record.newest(case.id, none)).lines[0]
        expect newest.address == "{sender.name}@example.com"
      }

      expect read_back(case, judge, cho) == model
      expect judge.send(Server.record.newest(case.id, none)).lines.size == entries
    }

    kill()
    start([])
    expect read_back(case, judge, cho) == model
  })
}

table status_for(sender: Person, is_rightful: Bool, is_valid: Bool) -> Int {
  :cho | _     | _     => 404
  _    | false | _     => 403
  _    | _     | false => 400
  _    | _     | _     => 200
}
