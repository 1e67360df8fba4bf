// Draws a qualification's chain along the calendar. An arc leads from the test to each job or paper
// date in turn, and a dashed one from the last of them to the lapse. The longer the gap, the higher
// the arc.
import locale
import time { Date }
import ../../share/chains { Chain }
import ../../share/logbook { Job }
import ./axis { Axis }
import ./chain_parts { lapse_text, tone }

pub view ChainDrawing(chain: Chain, axis: Axis, today: Date) {
  live tested_on = chain.qualification.tested_on
  live end = chain.end()
  live stops = chain.days_worked() + [@end]

  <figure class="drawing tone-{tone(chain.standing)}" aria-label="The chain of jobs">
    <Calendar axis={axis} today={today}/>
    <Span class="bead" axis={axis} from={@tested_on} to={min(@end, today)}/>
    if today < @end {
      <Span class="bead ahead" axis={axis} from={today} to={@end}/>
    }
    for i in 1..@stops.size {
      (from, to) = (@stops[i - 1], @stops[i])
      if from == to or not axis.shows(to) { continue }
      <Span
        class="arc"
        class.last={i == @stops.size - 1}
        style.height="{6 + time.days_between(from, to) / 6}px"
        axis={axis}
        from={from}
        to={to}
      />
    }
    <span
      class="mark test"
      style.left="{axis.percent(@tested_on)}%"
      data-tip="Tested on {locale.date(@tested_on)}"
    ></span>
    <span class="mark end" style.left="{axis.percent(@end)}%" data-tip={lapse_text(chain)}></span>
    <PaperMarks days={chain.paper_too_late} kind="paper-late" note="Too late." axis={axis}/>
    <PaperMarks days={chain.paper_links} kind="paper" note="In time." axis={axis}/>
    <JobMarks jobs={chain.too_late} kind="late" note="Done after the lapse" axis={axis}/>
    <JobMarks jobs={chain.waiting} kind="hoped" note="Waiting for an inspector" axis={axis}/>
    <JobMarks jobs={chain.links} kind="counted" note="Confirmed" axis={axis}/>
    for day in axis.with_room(@stops) key day {
      <span class="date" class.final={day == @end} style.left="{axis.percent(day)}%">
        {locale.date(day, :month_and_day)}
      </span>
    }
  </figure>
}

view Calendar(axis: Axis, today: Date) {
  for tick in axis.ticks() {
    distance = (axis.percent(tick.day) - axis.percent(today)).abs()
    <span class="tick" class.near={distance < 18.0} style.left="{axis.percent(tick.day)}%">
      if distance >= 4.0 and axis.percent(tick.day) < 92.0 { <span>{tick.label}</span> }
    </span>
  }
  <span class="tick today" style.left="{axis.percent(today)}%"><span>"Today"</span></span>
}

view Span(axis: Axis, from: Date, to: Date, ...span) {
  <span
    style.left="{axis.percent(from)}%"
    style.right="{(100.0 - axis.percent(to)).round_to(2)}%"
    ...
  ></span>
}

// These stay out of the tab order, since there may be hundreds, and a table lists the same jobs.
view JobMarks(jobs: List<Job>, kind: Literal, note: Str, axis: Axis) {
  for job in jobs if axis.shows(job.work.done_on) {
    label = "{job.work.description}, {locale.date(job.work.done_on)}. {note}."
    <a
      class="mark {kind}"
      href="/jobs/{job.id}"
      tabindex="-1"
      style.left="{axis.percent(job.work.done_on)}%"
      aria-label={label}
      data-tip={label}
    ></a>
  }
}

view PaperMarks(days: List<Date>, kind: Literal, note: Str, axis: Axis) {
  for day in days if axis.shows(day) key day {
    <span
      class="mark {kind}"
      style.left="{axis.percent(day)}%"
      data-tip="Paper date, {locale.date(day)}. {note}"
    ></span>
  }
}

pub view Legend(has_paper: Bool) {
  <ul class="legend">
    <li><span class="mark test"></span>"Test"</li>
    <li><span class="mark counted"></span>"Confirmed job"</li>
    <li><span class="mark hoped"></span>"Waiting"</li>
    <li><span class="mark late"></span>"Too late"</li>
    if has_paper {
      <li><span class="mark paper"></span>"Paper date"</li>
      <li><span class="mark paper-late"></span>"Paper, too late"</li>
    }
    <li><span class="mark end"></span>"Last day"</li>
  </ul>
}
