// A welder's logbook.
import ../../src/logbooks
import ./job_table { JobTable }
import ./layout { Layout }

view MyLogbook() at "/" in Layout {
  live book = await Server.logbooks.mine()

  <header>
    <h1><a href="/account">{@book.welder}</a></h1>
    <a class="button primary" href="/log">"Log a job"</a>
    <button on.click={Server.sign_out("/")}>"Sign out"</button>
  </header>
  <JobTable book={@book}/>
}
