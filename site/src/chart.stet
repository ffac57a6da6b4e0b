// The windows as bars on the hearing's own clock, so breaks and nights take up no room.
import ../../share/calendar { Calendar }
import ../../share/parties { Side }
import ../../share/plan { Plan }
import ../../share/timekeeping { Stretch }
import ../../share/timetable { Appearance }
import ../../share/wording
import ./chart_ranges { Range, absences, day_ranges }
import ./witness_parts { NumberedWitness, WindowAndStatus }

pub view Chart(plan: Plan, appearances: List<Appearance>) {
  live calendar = Calendar(plan.hearing.days)

  // The chart runs on past the last sitting if the evidence could.
  live length = max(@calendar.minutes, (appearances.last()?.span?.last_minute() else 0) + 1)

  <figure class="chart">
    <div class="chart-row chart-head">
      <div class="track">
        for (date, range) in day_ranges(@calendar) key date {
          <Bar class="day-name" range={range} length={@length}>
            <span class="weekday">"{wording.weekday(date)} "</span>
            <span class="date">"{date.day}"</span>
            <span class="month">" {wording.month(date)}"</span>
          </Bar>
        }
      </div>
    </div>
    for appearance in appearances key appearance.witness.id {
      <div class="chart-row {appearance.witness.side.name}">
        <NumberedWitness number={appearance.number} witness={appearance.witness}/>
        heard = timekeeping.stretch(@calendar, plan.hearing.witnesses, appearance.number - 1)
        <Track appearance={appearance} heard={heard} calendar={@calendar} length={@length}/>
        <WindowAndStatus appearance={appearance}/>
      </div>
    }
    <figcaption class="key">
      for side in Side.all
          if appearances.any(it => it.witness.side == side and it.witness.has_recorded_time()) {
        <span class="{side.name}"><i class="heard"></i>"{side.label}'s witness was heard"</span>
      }
      for side in Side.all
          if appearances.any(it => it.witness.side == side and it.span is not none) {
        <span class="{side.name}">
          <i class="called"></i>"{side.label}'s witness could be called"
        </span>
        <span class="{side.name}"><i class="questioned"></i>"Could still be giving evidence"</span>
      }
      <span><i class="absent"></i>"Not available"</span>
      <span><i class="clash"></i>"Could be needed, but away"</span>
      if @length > @calendar.minutes {
        <span><i class="overrun"></i>"After the last sitting"</span>
      }
    </figcaption>
  </figure>
}

// The row's text says the same for a screen reader.
view Track(appearance: Appearance, heard: Stretch?, calendar: Calendar, length: Int) {
  away = absences(calendar, appearance.stay)

  <div class="track" aria-hidden="true">
    for (date, range) in day_ranges(calendar) key date {
      <Bar class="day" range={range} length={length}/>
    }
    if length > calendar.minutes {
      <Bar class="overrun" range={Range { from: calendar.minutes, to: length }} length={length}/>
    }
    for range in away key range.from { <Bar class="absent" range={range} length={length}/> }
    if heard is some(past) {
      <Bar class="heard" range={Range { from: past.from, to: past.to }} length={length}/>
    }
    if appearance.span is some(span) {
      needed = Range { from: span.earliest, to: span.last_minute() + 1 }
      <Bar class="questioned" range={needed} length={length}/>
      <Bar class="called" range={Range { from: span.earliest, to: span.latest }} length={length}/>
      for range in away.filter_map(it => it.overlap(needed)) key range.from {
        <Bar class="clash" range={range} length={length}/>
      }
    }
  </div>
}

view Bar(range: Range, length: Int, children: view(), ...div) {
  <div
    style.left="{percent(range.from, length)}%"
    style.width="{percent(range.to - range.from, length)}%"
    ...
  >
    children()
  </div>
}

fn percent(minutes: Int, length: Int) -> F64 { F64(minutes) * 100.0 / F64(length) }
