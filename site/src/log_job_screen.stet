// The form for logging a job.
import editing { Draft }
import router
import ../../share/welds { Day, Work }
import ../../src/jobs
import ../../src/logbooks
import ./layout { Shell }
import ./work_fields { WorkFields }

view LogJob() at "/log" in Shell {
  live book = await Server.logbooks.mine()
  var draft = Draft<Work>.blank().preset((edit new) => {
    if Day.of(@book.today) is some(today) { new.done_on.set(today) }
  })

  <title>"Log a job"</title>
  <h1>"Log a job"</h1>
  <form
    class="card"
    edits={edit @draft}
    key={1}
    on.submit={
      _ = await Server.jobs.log(form)
      form.reset()
      router.push("/")
    }
  >
    <WorkFields work={edit @draft}/>
    <footer><button class="primary">"Send for confirmation"</button></footer>
  </form>
}
