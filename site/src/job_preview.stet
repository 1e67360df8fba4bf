// Shows what a job would do for its welder's qualifications, while they're still typing it.
import editing { Draft }
import ../../share/chains
import ../../share/effects
import ../../share/logbook { Logbook }
import ../../share/welds { Work }
import ./impacts { Impacts }

// `replacing` is the id of the job that's being corrected, which mustn't be counted twice.
pub view JobPreview(draft: Draft<Work>, book: Logbook, replacing: Str = "") {
  live all =
    chains.of_logbook(Logbook { ..book, jobs: book.jobs.filter(job => job.id != replacing) })

  <aside class="stack" aria-live="polite">
    <h2>"Once it's confirmed"</h2>
    if typed_weld(draft) is some(work) and work.done_on <= book.today {
      <Impacts impacts={effects.of_work(work, false, @all)} today={book.today}/>
    } else {
      <p class="muted">
        "Fill in the date, process, metal and thickness to see what this job would extend."
      </p>
    }
  </aside>
}

// The description makes no difference to what a job extends, so this doesn't wait for one.
fn typed_weld(draft: Draft<Work>) -> Work? {
  var described = copy draft
  described.description.set("This job")
  described.value()
}
