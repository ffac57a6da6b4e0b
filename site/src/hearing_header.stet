// The heading and the links that go above each screen of a hearing.
import ../../src/hearings { Summary }
import ./hearing_menu { HearingMenu }

// A section's name is the last part of its address.
pub table Section | label: Str {
  timetable       | "Timetable"
  estimates       | "Estimates"
  availability    | "Availability"
  witnesses       | "Witness order"
  days            | "Sitting hours"
  participants    | "Participants"
  record          | "Record"
}

pub view HearingHeader(summary: Summary, current: Section) {
  <title>"{current.label} · {summary.details.title()}"</title>
  <header>
    <hgroup>
      <h1>{summary.details.title()}</h1>
      <p>{summary.details.subtitle()}</p>
    </hgroup>
    <span class="badge screen-only {summary.capacity.name}">"You: {summary.capacity.label}"</span>
    if summary.capacity == :secretary { <HearingMenu id={summary.id} details={summary.details}/> }
  </header>
  <nav class="sections screen-only" aria-label="This hearing">
    for section in Section.all {
      <a
        href="/hearings/{summary.id}/{section.name}"
        aria-current={if section == current { "page" }}
      >
        {section.label}
      </a>
    }
  </nav>
}
