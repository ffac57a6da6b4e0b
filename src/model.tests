// A server that refused everything, or saved the wrong figures, would keep the store's rules too.
// So this plays generated changes on the server and on a plain model of NOTES.md, and compares
// them.
import calls { Edit, Seen }
import server/scenarios { Reply, TestClient, kill, start }
import ../share/estimate { Answer, Estimate }
import ../share/hearing { Profile }
import ../share/parties { Side }
import ../share/samples { march, released, session }
import ../share/stay { Stay }
import ../share/timing { Outcome, Timing }
import ./account { joined }
import ./cast { Cast, allowances, email_of, three_witnesses }
import ./contacts { Contact }
import ./days { NewDays }
import ./main { play }
import ./plans
import ./record
import ./timings
import ./witnesses { Renaming }

// Small numbers often reach an allowance exactly, or repeat what's already saved.
type Few = Int where 0 <= it <= 3
type Person = mei | clara | ravi | judge | cho

// The tribunal sits on one day, from 10:00 to 13:00 and from 15:00 to 22:00.
type Hour = Int where 9 <= it <= 23
data Heard { hour: Hour, used: [Few; 2], outcome: Outcome }

fn sat_by(hour: Int) -> Int {
  [10, 11, 12, 15, 16, 17, 18, 19, 20, 21].count(it => it < hour)
}

type Change =
  | list(side: Side)
  | remove
  | move_last
  | rename(answer: Renaming?)
  | describe
  | allow(claimant_hours: Few, respondent_hours: Few)
  | estimate(side: Side, hours: (Few, Few)?)
  | answer(side: Side, fewest_hours: Few, extra_hours: Few)
  | give_day(after_monday: Few)
  | share(is_shared: Bool)
  | record(heard: Heard)
  | take_back

// With no `sender`, it's sent by whoever may send it. `at` picks a witness by their place.
data Step { change: Change, at: Few, sender: Person? }

// `hours` has each side's shortest and longest estimate, with the claimant's first.
data Line {
  name: Text,
  side: Side,
  description: Text = "",
  hours: [(Int, Int)?; 2] = [none, none],
  day: Int? = none,
  is_shared: Bool = false,
  heard: Heard? = none,
}

fn Line.is_released(self) -> Bool { @heard?.outcome == :released }

data Model { lines: List<Line>, allowed: [Int; 2] }

fn Model.after(self, change: Change, at: Int, new_name: Str) -> Model {
  var next = copy self
  match change {
    :list(side) => next.lines.push(Line { name: new_name, side })
    :remove => _ = next.lines.remove(at)
    :move_last => next.lines = @lines[..at] + @lines[at + 1..] + [@lines[at]]
    :rename(some(:substitute)) => next.lines[at] = Line { name: new_name, side: @lines[at].side }
    :rename(_) => next.lines[at] = Line { ..@lines[at], name: new_name, description: "" }
    :describe => next.lines[at].description = new_name
    :allow(claimant, respondent) => next.allowed = [claimant, respondent]
    :estimate(_, _) if @lines[at].is_released() => {}
    :estimate(side, hours) =>
      next.lines[at].hours[Int(side)] = hours.map(it => (Int(it.0), Int(it.1)))
    :answer(side, fewest, extra) => {
      used: Int = if @lines[at].heard is some(heard) { heard.used[Int(side)] } else { 0 }
      next.lines[at].hours[Int(side)] = (used + fewest, used + fewest + extra)
    }
    :give_day(after_monday) => next.lines[at].day = 8 + after_monday
    :share(is_shared) => next.lines[at].is_shared = is_shared
    :record(heard) => next.lines[at].heard = heard
    :take_back => next.lines[at].heard = none
  }

  next
}

fn Model.is_valid(self) -> Bool {
  @has_sound_times() and [0, 1].all(side => {
    given = @lines.filter(line => not line.is_released()).filter_map(line => line.hours[side])
    given.all(it => it.0 <= it.1) and given.sum(it => it.1) <= @allowed[side]
  })
}

fn Model.has_sound_times(self) -> Bool {
  var since = 10, are_all_released = true
  for line in @lines {
    if line.heard is some(Heard { hour, used, .. }) {
      if not are_all_released or hour is 9 | 14 | 23 or hour < since { return false }
      if used[0] + used[1] > sat_by(hour) - sat_by(since) { return false }
      since = hour
    }

    if not line.is_released() { are_all_released = false }
  }

  true
}

fn Model.over_by(self, side: Int) -> Int {
  total = @lines.sum(line => {
    used: Int = if line.heard is some(heard) { heard.used[side] } else { 0 }
    if line.is_released() { used } else { max(used, line.hours[side]?.1 else 0) }
  })

  max(total - @allowed[side], 0)
}

// Whether a change that leaves valid figures may be made at all.
fn Model.permits(self, change: Change, at: Int, next: Model) -> Bool {
  match change {
    :rename(none) => false
    :remove | :rename(some(:substitute)) => @lines[at].heard is none
    :move_last => @lines[at].heard is none or at == @lines.size - 1
    :answer(_, _, _) if @lines[at].heard?.outcome != :part_heard => false
    :allow(_, _) | :estimate(_, _) | :answer(_, _, _) =>
      [0, 1].all(side => next.over_by(side) <= @over_by(side))
    else => true
  }
}

fn Model.who_may(self, change: Change, at: Int) -> Person {
  side = match change {
    :estimate(estimating, _) | :answer(estimating, _, _) => estimating
    :give_day(_) | :share(_) => @lines[at].side
    else => return :mei
  }

  if side is :claimant { :clara } else { :ravi }
}

fn send(sender: TestClient, case: Cast, change: Change, line: Line, new_name: Str) -> Reply {
  (id, witness) = (case.id, case.witness(line.name))
  match change {
    :list(side) =>
      sender.post_call(Server.witnesses.add(id, Profile { name: new_name, description: "" }, side))
    :remove => sender.post_call(Server.witnesses.remove(id, Seen.of(witness)))
    :move_last => sender.post_call(Server.witnesses.move(id, witness.id, none))
    :rename(answer) => {
      typed = Profile { name: new_name, description: "" }
      sender.post_call(case.setting_profile(line.name, typed, answer))
    }
    :describe => {
      typed = Profile { name: line.name, description: new_name }
      sender.post_call(case.setting_profile(line.name, typed, none))
    }
    :allow(claimant, respondent) =>
      sender.post_call(case.allowing(allowances(claimant, respondent)))
    :estimate(side, hours) => {
      (shortest, longest) = (hours.map(it => 60 * it.0), hours.map(it => 60 * it.1))
      sender.post_call(case.estimating(side, line.name, shortest, longest))
    }
    :answer(side, fewest, extra) => {
      given = Answer { fewest: 60 * fewest, most: 60 * (fewest + extra) }
      sender.post_call(case.answering(side, line.name, given))
    }
    :give_day(after_monday) =>
      sender.post_call(case.setting_stay(line.name, Stay { days: [march(8 + after_monday)] }))
    :share(is_shared) => {
      edited = Edit.of(contact(line.is_shared), contact(is_shared))
      sender.post_call(Server.contacts.save(id, witness.id, edited))
    }
    :record(Heard { hour, used, outcome }) => {
      given = released(8, "{hour.zero_pad(2)}:00", 60 * used[0], 60 * used[1])
      sender.post_call(case.recording(line.name, Timing { ..given, outcome }))
    }
    :take_back => sender.post_call(Server.timings.take_back(id, Seen.of(witness)))
  }
}

fn contact(is_shared: Bool) -> Contact {
  Contact { address: if is_shared { email_of("cho") } else { none } }
}

fn read_back(case: Cast, judge: TestClient, cho: TestClient) -> Model {
  (saved, notices) =
    (judge.send(Server.plans.get(case.id)), cho.send(Server.contacts.my_notices(1)).items)
  lines = saved.hearing.witnesses.map(it => Line {
    name: it.profile.name,
    side: it.side,
    description: it.profile.description,
    hours: [
      in_hours(saved.estimates.claimant.get(it.id)),
      in_hours(saved.estimates.respondent.get(it.id)),
    ],
    day: saved.stay(it).days.first().map(date => Int(date.day)),
    is_shared: notices.any(notice => notice.name == it.profile.name),
    heard: it.timing.map(given => Heard {
      hour: given.clock.hour,
      used: [given.used.claimant / 60, given.used.respondent / 60],
      outcome: given.outcome,
    }),
  })

  expect notices.size == lines.count(line => line.is_shared)
  allowed = saved.hearing.allowances
  Model { lines, allowed: [allowed.claimant.hours, allowed.respondent.hours] }
}

fn in_hours(given: Estimate?) -> (Int, Int)? {
  given.map(it => (it.shortest / 60, it.longest / 60))
}

test "the server accepts, saves and records just what a plain model does" (steps: [Step; 12])
    with scenarios {
  set_time_limit(2m)
  compare(steps)
}

// Drawn steps seldom get a hearing under way by themselves.
test "it does so too once a side has saved time, and the other has overrun" (
  changes: [(Change, Few); 10],
) with scenarios {
  set_time_limit(2m)
  opening: [(Change, Few)] = [
    (:estimate(:claimant, (1, 2)), 0),
    (:estimate(:respondent, (0, 1)), 2),
    (:record(Heard { hour: 12, used: [0, 1], outcome: :released }), 0),
    (:estimate(:claimant, (1, 2)), 1),
    (:record(Heard { hour: 18, used: [1, 2], outcome: :part_heard }), 1),
  ]

  compare((opening + changes).map(((change, at)) => Step { change, at, sender: none }))
}

// Drawn steps seldom answer for the very witness who is part-heard, so each round here does.
test "it does so too as teams answer how much longer, and the recorded time moves on" (
  rounds: [(Change, [Few; 2], Side, Few, Few); 4],
) with scenarios {
  set_time_limit(2m)
  changes = rounds.flat_map(((other, used, side, fewest, extra)) => {
    round: List<(Change, Few)> = [
      (other, 1),
      (:record(Heard { hour: 18, used, outcome: :part_heard }), 0),
      (:answer(side, fewest / 2, extra / 2), 0),
    ]

    round
  })

  compare(changes.map(((change, at)) => Step { change, at, sender: none }))
}

fn compare(steps: [Step]) {
  play(() => {
    (case, judge, cho) = (three_witnesses(), joined("judge"), joined("cho"))
    case.seat("judge", :arbitrator)
    case.allow(3, 3)
    sessions = [session("10:00", "13:00"), session("15:00", "22:00")]
    case.mei.send(Server.days.add(case.id, NewDays { ..days.weekdays(march(8), none), sessions }))
    clients = [case.mei, case.clara, case.ravi, judge, cho]
    var model = read_back(case, judge, cho)
    var entries = judge.send(Server.record.newest(case.id, none)).lines.size
    for number, step in steps {
      if model.lines.is_empty() { break }
      (at, new_name) = (step.at % model.lines.size, Text("Witness {number}"))
      (rightful, wanted) = (model.who_may(step.change, at), model.after(step.change, at, new_name))
      sender = step.sender else rightful
      status = send(clients[Int(sender)], case, step.change, model.lines[at], new_name).status()
      is_valid = wanted.is_valid() and model.permits(step.change, at, wanted)
      expect status == status_for(sender, sender == rightful, is_valid)

      if status == 200 and wanted != model {
        model = wanted
        entries += 1
        newest = judge.send(Server.record.newest(case.id, none)).lines[0]
        expect newest.address == "{sender.name}@example.com"
      }

      expect read_back(case, judge, cho) == model
      expect judge.send(Server.record.newest(case.id, none)).lines.size == entries
    }

    kill()
    start([])
    expect read_back(case, judge, cho) == model
  })
}

table status_for(sender: Person, is_rightful: Bool, is_valid: Bool) -> Int {
  :cho | _     | _     => 404
  _    | false | _     => 403
  _    | _     | false => 400
  _    | _     | _     => 200
}
