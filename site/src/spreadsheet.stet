// The timetable as a file, for a procedural order or a travel agent.
import csv
import ../../share/calendar { LocalTime }
import ../../share/parties { Side }
import ../../share/plan { Plan }
import ../../share/timetable { Appearance }
import ../../share/wording

const headings: List<Text> = [
  "Number", "Witness", "Called by", "Earliest call (Singapore)", "Latest call (Singapore)",
  "Released by (Singapore)", "Available", "Status", "All estimates in", "Claimant's shortest (min)",
  "Claimant's longest (min)", "Respondent's shortest (min)", "Respondent's longest (min)",
]

pub fn download(plan: Plan) {
  var sheet = csv.Writer.for_people(',')
  sheet.write_row(headings)
  for appearance in timetable.appearances(plan) { sheet.write_row(cells(plan, appearance)) }

  // Excel needs this mark to read letters that aren't ASCII.
  text: Text = "\u{feff}{sheet.take_text()}"
  Files.download(Files.from_bytes("{plan.hearing.details.title()}.csv", "text/csv", text))
}

fn cells(plan: Plan, appearance: Appearance) -> List<Text> {
  var row: List<Text> = [
    "{appearance.number}",
    appearance.witness.profile.name,
    appearance.witness.side.label,
    time_cell(appearance, appearance.earliest),
    time_cell(appearance, appearance.latest),
    time_cell(appearance, appearance.released_by),
    wording.availability(appearance.stay),
    appearance.status().label(),
    if appearance.is_provisional { "No" } else { "Yes" },
  ]
  for side in Side.all {
    given = plan.estimate(side, appearance.witness)
    row.push(given.map(it => "{it.shortest}") else "")
    row.push(given.map(it => "{it.longest}") else "")
  }

  row
}

fn time_cell(appearance: Appearance, at: LocalTime?) -> Text {
  if appearance.status() is :no_sitting_days { return wording.unknown }
  known = at else return "After the last sitting"
  "{known.date} {wording.clock(known.minute)}"
}
