// The forms for logging a job and for correcting one.
import editing { Draft }
import router
import widgets/toasts
import ../../share/welds { Day, Metal, Process, Work }
import ../../src/jobs
import ../../src/logbooks
import ./job_parts { JobRemarks }
import ./job_preview { JobPreview }
import ./layout { Shell }
import ./work_fields { WorkFields }

// A link from a suggested weld fills in its process and metal. The thickness is left for the welder
// to say, since it has to be what they really welded.
view LogJob(process: Process? = none, metal: Metal? = none) at "/log" in Shell {
  live book = await Server.logbooks.mine()
  var draft = Draft<Work>.blank().preset((edit new) => {
    if Day.of(@book.today) is some(today) { new.done_on.set(today) }
    if process is some(chosen) { new.process.set(chosen) }
    if metal is some(chosen) { new.metal.set(chosen) }
  })

  <title>"Log a job"</title>
  <h1>"Log a job"</h1>
  <div class="with-aside">
    <form
      class="card"
      edits={edit @draft}
      key={1}
      on.submit={
        _ = await Server.jobs.log(form)
        form.reset()
        toasts.show("The job is waiting for an inspector.", kind: :success)
        router.push("/logbook")
      }
    >
      <WorkFields work={edit @draft}/>
      <footer>
        <button class="primary">"Send for confirmation"</button>
        <button type="button" on.click={router.push("/logbook")}>"Cancel"</button>
      </footer>
    </form>
    <JobPreview draft={@draft} book={@book}/>
  </div>
}

view CorrectJob(id: Text) at "/jobs/{id}/edit" in Shell {
  live found = await Server.logbooks.with_job(id)
  live job = @found.job
  var draft = Draft.of(@job.work)

  <title>"Correct a job"</title>
  <h1>"Correct a job"</h1>
  <JobRemarks job={@job}/>
  if not @found.book.is_own {
    <p class="alert">"Only the welder who logged a job can change it."</p>
  } else if @job.status is not :confirmed(_) {
    <div class="with-aside">
      <form
        class="card"
        edits={edit @draft}
        key={id}
        on.submit={
          await Server.jobs.correct(id, form)
          router.push("/jobs/{id}")
        }
      >
        <WorkFields work={edit @draft}/>
        <footer>
          <button class="primary">"Send for confirmation"</button>
          <button type="button" on.click={router.push("/jobs/{id}")}>"Cancel"</button>
        </footer>
      </form>
      <JobPreview draft={@draft} book={@found.book} replacing={id}/>
    </div>
  }
}
