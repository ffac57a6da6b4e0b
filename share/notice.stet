// All that a witness is sent of a hearing. It holds no Appearance, Witness or Details, so that a
// field that's added to one of those doesn't reach a witness too.
import time
import ./calendar { Calendar, LocalTime }
import ./parties { Side }
import ./plan { Plan }
import ./stay { Stay }
import ./timetable { Status }
import ./timing { Outcome }

pub data Notice {
  title: Text,
  venue: Text,
  dates: List<time.Date>,  // the sitting days
  name: Text,
  side: Side,
  earliest: LocalTime?,
  latest: LocalTime?,
  released_by: LocalTime?,
  outcome: Outcome?,  // Their minutes aren't sent.
  status: Status,
  is_provisional: Bool,
  days_needed: List<time.Date>,
  days_missed: List<time.Date>,
  stay: Stay,
  sender: Text?,  // the sign-in address of whoever shared it, if that was recorded
}

pub fn Notice.new(plan: Plan, position: Size, sender: Text?) -> Notice {
  require position < plan.hearing.witnesses.size

  // A witness is told just what the timetable tells the lawyers about them.
  spec listed = timetable.appearance(plan, Calendar(plan.hearing.days), position)
  claim result.name == listed.witness.profile.name and result.stay == listed.stay
  claim (result.earliest, result.latest, result.released_by)
    == (listed.earliest, listed.latest, listed.released_by)
  claim result.status == listed.status() and result.is_provisional == listed.is_provisional
  claim result.days_needed == listed.days_needed and result.days_missed == listed.days_missed
  claim result.outcome == listed.witness.timing?.outcome
  claim result.sender == sender

  own = timetable.appearance(plan, Calendar(plan.hearing.days), position)
  Notice {
    title: plan.hearing.details.title(),
    venue: plan.hearing.details.venue,
    dates: plan.hearing.dates(),
    name: own.witness.profile.name,
    side: own.witness.side,
    earliest: own.earliest,
    latest: own.latest,
    released_by: own.released_by,
    outcome: own.witness.timing?.outcome,
    status: own.status(),
    is_provisional: own.is_provisional,
    days_needed: own.days_needed,
    days_missed: own.days_missed,
    stay: own.stay,
    sender,
  }
}
