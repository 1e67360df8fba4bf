// A welder's logbook, as they or an inspector see it.
import icons { Icon }
import locale
import ../../share/continuity
import ../../share/logbook { Logbook }
import ../../src/logbooks
import ./job_table { JobTable }
import ./layout { Shell }

view MyLogbook() at "/" in Shell {
  live book = await Server.logbooks.mine()

  <LogbookPage book={@book}/>
}

view WeldersLogbook(id: Text) at "/welders/{id}" in Shell {
  live book = await Server.logbooks.of_welder(id)

  <LogbookPage book={@book}/>
}

view LogbookPage(book: Logbook) {
  live heading = if book.is_own { "Your logbook" } else { "{book.welder}'s logbook" }

  <title>{@heading}</title>
  <header>
    <hgroup><h1>{@heading}</h1><p>"As of {locale.date(book.today)}"</p></hgroup>
    if book.is_own {
      <a class="button primary" href="/log"><Icon name={icons.plus}/>"Log a job"</a>
    }
    if book.may_sign {
      <a class="button primary" href="/welders/{book.welder_id}/qualify">
        <Icon name={icons.plus}/>"Enter a qualification"
      </a>
    }
  </header>
  <section>
    <h2>"Qualifications"</h2>
    if book.qualifications.is_empty() {
      <p class="empty">"There are none yet. An inspector enters each one after its test."</p>
    }
    for qualification in book.qualifications {
      <h3>{qualification.scope.title()}</h3>
      <p>"Current through {locale.date(continuity.last_day(qualification, book.jobs))}"</p>
    }
  </section>
  <section>
    <h2>"Jobs"</h2>
    <JobTable book={book}/>
  </section>
}
