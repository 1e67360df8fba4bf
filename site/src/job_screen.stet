// One job, and what can still be done with it.
import calls
import icons { Icon }
import router
import widgets/dialog
import widgets/toasts
import ../../share/chains
import ../../share/effects
import ../../share/logbook { Job }
import ../../src/jobs
import ../../src/logbooks
import ./decision { Decision }
import ./impacts { Impacts }
import ./job_parts { JobFacts, JobRemarks, StatusBadge }
import ./layout { Shell }
import ./reading { reading }

view JobScreen(id: Text) at "/jobs/{id}" in Shell {
  live found = await Server.logbooks.with_job(id)
  live book = @found.book
  live job = @found.job
  live screen = reading([@job])

  <title>{@job.work.description}</title>
  <header>
    <hgroup>
      <h1>{@job.work.description}</h1>
      <p class="row">
        <span>
          "From " <a href="/welders/{@book.welder_id}">"{@book.welder}'s logbook"</a>
        </span> <StatusBadge status={@job.status}/>
      </p>
    </hgroup>
    if @book.is_own and @job.status is not :confirmed(_) { <OwnButtons job={@job}/> }
    if @book.may_sign and @job.status is :waiting {
      <Decision job={@job} welder={@book.welder} screen={@screen}/>
    }
  </header>
  <div class="card stack">
    <JobFacts job={@job}/>
    <JobRemarks job={@job}/>
  </div>
  <section>
    <h2>"What it counts towards"</h2>
    <Impacts impacts={effects.of_job(@job, chains.of_logbook(@book))} today={@book.today}/>
  </section>
}

view OwnButtons(job: Job) {
  live decision = calls.deciding_on(job)

  fn delete() {
    question = "Delete “{job.work.description}”?"
    if not await dialog.confirm(question, accept: "Delete the job", is_destructive: true) { return }
    await Server.jobs.delete(@decision.seen)
    toasts.show("The job has been deleted.")
    router.replace("/logbook")
  }

  <div class="row">
    <a class="button primary" href="/jobs/{job.id}/edit"><Icon name={icons.pencil}/>"Correct"</a>
    <button on.click={await delete()}>"Delete"</button>
  </div>
}
