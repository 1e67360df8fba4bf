// The gap before each job and paper date in a chain, and how far it carried the qualification. A
// record lists jobs and paper in two tables, and both take their figures from here.
import time { Date }
import ../../share/chains { Chain }
import ../../share/continuity

// `link` is a job's place in the chain's `links`, or none for a paper date. `gap` is in days.
pub data Step { day: Date, link: Int?, gap: Int, until: Date }

// The oldest comes first. Each gap runs from the step before, or else from the test. A paper date
// comes before the jobs of its own day, so it's the one that shows the gap.
pub fn of_chain(chain: Chain) -> List<Step> {
  var worked: List<(Date, Int?)> = chain.paper_links.map(day => (day, none))
  for at, job in chain.links { worked.push((job.work.done_on, some(at))) }

  var steps = List<Step>(), previous = chain.qualification.tested_on
  for (day, link) in worked.sorted_by(it => it.0) {
    until = min(continuity.six_months_after(day), chain.end())
    steps.push(Step { day, link, gap: time.days_between(previous, day), until })
    previous = day
  }

  steps
}
