// Every change to a hearing, newest first.
import ../../share/direction
import ../../share/wording
import ../../src/hearings
import ../../src/record { Line }
import ./hearing_header { HearingHeader }
import ./layout { Shell }
import ./sign_in_address { SignInAddress }

view RecordScreen(id: Text, before: Text? = none) at "/hearings/{id}/record" in Shell {
  live summary = await Server.hearings.summary(id)
  live page = await Server.record.newest(id, before)

  <HearingHeader summary={@summary} current={:record}/>
  <hgroup>
    <h2>"Record of changes"</h2>
    <p>"Who changed what, in Singapore time. Nobody can alter an entry."</p>
  </hgroup>
  <ul class="list">
    for line in @page.lines { <RecordLine line={line}/> }
  </ul>
  <nav class="row" aria-label="Pages">
    if before is not none { <a href="/hearings/{id}/record">"Newest changes"</a> }
    if @page.next is some(next) {
      <a href="/hearings/{id}/record?before={next}" class="end">"Older changes"</a>
    }
  </nav>
}

view RecordLine(line: Line) {
  <li>
    <div>
      <p>{direction.without_stray_controls(line.text)}</p>
      <small>
        "{direction.isolated(line.name)}, "
        <SignInAddress address={line.address}/>
        " · {wording.moment(line.at)}"
      </small>
    </div>
    <span class="badge {line.capacity.name}">{line.capacity.label}</span>
  </li>
}
