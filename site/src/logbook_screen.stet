// A welder's logbook, as they or an inspector see it.
import icons { Icon }
import locale
import ../../share/chains
import ../../share/logbook { Logbook }
import ../../src/logbooks
import ./chain_drawing { Legend }
import ./job_table { JobTable }
import ./layout { Shell }
import ./next_weld { NextWelds }
import ./qualification_list { QualificationList }

view MyLogbook() at "/logbook" in Shell {
  live book = await Server.logbooks.mine()

  <LogbookPage book={@book}/>
}

view WeldersLogbook(id: Text) at "/welders/{id}" in Shell {
  live book = await Server.logbooks.of_welder(id)

  <LogbookPage book={@book}/>
}

pub view LogbookPage(book: Logbook) {
  live heading = if book.is_own { "Your logbook" } else { "{book.welder}'s logbook" }
  live all = chains.of_logbook(book)

  <title>{@heading}</title>
  <header>
    <hgroup><h1>{@heading}</h1><p>"As of {locale.date(book.today)}"</p></hgroup>
    if book.is_own {
      <a class="button primary" href="/log"><Icon name={icons.plus}/>"Log a job"</a>
    }
    if book.may_sign {
      <a class="button primary" href="/welders/{book.welder_id}/qualify">
        <Icon name={icons.plus}/>"Enter a qualification"
      </a>
    }
  </header>
  if book.is_own { <Rejections book={book}/> }
  <NextWelds book={book} all={@all}/>
  <section>
    <header>
      <h2>"Qualifications"</h2>
      if @all.any(chain => not chain.is_past()) {
        <Legend has_paper={book.qualifications.any(it => it.paper is not none)}/>
      }
    </header>
    <QualificationList all={@all} today={book.today}/>
  </section>
  <section>
    <h2>"Jobs"</h2>
    <JobTable book={book} all={@all}/>
  </section>
}

// A rejected job stays here until its welder corrects or deletes it.
view Rejections(book: Logbook) {
  for job in book.jobs {
    :rejected(remark) = job.status else continue
    <p class="alert danger">
      <span>
        <a href="/jobs/{job.id}">{job.work.description}</a>
        " was rejected by {remark.signed.inspector}: {remark.reason}"
      </span>
    </p>
  }
}
