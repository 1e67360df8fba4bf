// A welder's logbook.
import ../../src/logbooks
import ./job_table { JobTable }
import ./layout { Shell }

view MyLogbook() at "/" in Shell {
  live book = await Server.logbooks.mine()

  <title>"Your logbook"</title>
  <header>
    <h1>"Your logbook"</h1>
    <a class="button primary" href="/log">"Log a job"</a>
  </header>
  <JobTable book={@book}/>
}
