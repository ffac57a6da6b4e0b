// The timetable as a file, for a procedural order or a travel agent.
import csv
import ../../share/calendar { Calendar, LocalTime }
import ../../share/direction
import ../../share/hearing { Witness }
import ../../share/parties { Side }
import ../../share/plan { Plan }
import ../../share/timekeeping
import ../../share/timetable { Appearance }
import ../../share/wording

const headings: List<Text> = [
  "Number", "Witness", "Called by", "Earliest call (Singapore)", "Latest call (Singapore)",
  "Released by (Singapore)", "Available", "Status", "All estimates in", "Claimant's shortest (min)",
  "Claimant's longest (min)", "Respondent's shortest (min)", "Respondent's longest (min)",
]

// These follow once any time is recorded.
const recorded_headings: List<Text> = [
  "Recorded as",
  "Recorded time (Singapore)",
  "Claimant used (min)",
  "Respondent used (min)",
  "Tribunal used (min)",
]

pub fn download(plan: Plan) {
  var sheet = csv.Writer.for_people(',')
  (calendar, is_under_way) = (Calendar(plan.hearing.days), plan.hearing.has_recorded_time())
  sheet.write_row(if is_under_way { headings + recorded_headings } else { headings })
  for position, appearance in timetable.appearances(plan) {
    var row = cells(plan, appearance)
    if is_under_way {
      row += recorded_cells(calendar, plan.hearing.witnesses, position)
    }

    sheet.write_row(row)
  }

  // Excel needs this mark to read letters that aren't ASCII.
  text: Text = "\u{feff}{sheet.take_text()}"

  // A browser would put an underscore in a file's name for each mark that isolates a party's.
  name = direction.without_controls(plan.hearing.details.title())
  Files.download(Files.from_bytes("{name}.csv", "text/csv", text))
}

fn cells(plan: Plan, appearance: Appearance) -> List<Text> {
  var row: List<Text> = [
    "{appearance.number}",
    appearance.witness.profile.name,
    appearance.witness.side.label,
    time_cell(appearance, appearance.earliest),
    time_cell(appearance, appearance.latest),
    time_cell(appearance, appearance.released_by),
    wording.availability(appearance.stay),
    appearance.status().label(),
    if appearance.witness.is_released() {
      ""
    } else if appearance.is_provisional {
      "No"
    } else {
      "Yes"
    },
  ]
  for side in Side.all {
    given = plan.estimate(side, appearance.witness)
    row.push(given.map(it => "{it.shortest}") else "")
    row.push(given.map(it => "{it.longest}") else "")
  }

  row
}

fn recorded_cells(calendar: Calendar, order: [Witness], position: Size) -> List<Text> {
  (some(heard), some(past)) = (
    order[position].timing,
    timekeeping.stretch(calendar, order, position),
  ) else return recorded_headings.map(_ => Text(""))
  [
    heard.outcome.label,
    date_and_time(heard.at()),
    "{heard.used.claimant}",
    "{heard.used.respondent}",
    "{past.tribunal}",
  ]
}

fn time_cell(appearance: Appearance, at: LocalTime?) -> Text {
  if appearance.status() is :no_sitting_days { return wording.unknown }
  if at is some(known) { return date_and_time(known) }
  if appearance.status() is :released { "" } else { "After the last sitting" }
}

fn date_and_time(at: LocalTime) -> Text { "{at.date} {wording.clock(at.minute)}" }
