// One qualification's whole record, which also prints as proof of continuity.
import icons { Icon }
import locale
import ../../share/chains { Chain }
import ../../share/logbook { Qualification }
import ../../share/welds { Reason }
import ../../src/logbooks
import ../../src/qualifications
import ./axis
import ./chain_drawing { ChainDrawing, Legend }
import ./chain_parts { Advice, StandingBadge, days_left_text, lapse_text }
import ./chain_tables { LinkTable, MissTable }
import ./job_parts { signed_text }
import ./layout { Shell }
import ./paper_records { PaperRecords }
import ./reason_dialog { ReasonDialog }

view QualificationScreen(id: Text) at "/qualifications/{id}" in Shell {
  live found = await Server.logbooks.with_qualification(id)
  live book = @found.book
  live chain = chains.of(@found.qualification, @book)
  live title = @found.qualification.scope.title()

  <title>{@title}</title>
  <header>
    <hgroup>
      <h1>{@title}</h1>
      <p>
        "From " <a href="/welders/{@book.welder_id}">"{@book.welder}'s logbook"</a>
        ", as of {locale.date(@book.today)}"
      </p>
    </hgroup>
    <div class="row screen-only">
      if @book.may_sign {
        if @chain.standing is not :withdrawn and @found.qualification.paper is none {
          <a class="button" href="/qualifications/{id}/paper">"Add a paper record"</a>
        }
        <a class="button" href="/welders/{@book.welder_id}/qualify?like={id}">"Enter a retest"</a>
        if @chain.standing is not :withdrawn { <Withdraw qualification={@found.qualification}/> }
      }
      <button on.click={Window.print()}><Icon name={icons.printer}/>"Print"</button>
    </div>
  </header>
  <div class="card stack">
    <header class="card-head">
      <hgroup>
        <h2>{lapse_text(@chain)}</h2>
        if @chain.standing.is_alive { <p>{days_left_text(@chain.last_day, @book.today)}</p> }
      </hgroup>
      <StandingBadge standing={@chain.standing}/>
    </header>
    <ChainDrawing chain={@chain} axis={axis.whole(@chain, @book.today)} today={@book.today}/>
    <Legend has_paper={@found.qualification.paper is not none}/>
    <Outlook chain={@chain}/>
    <TestFacts qualification={@found.qualification}/>
  </div>
  <section>
    <h2>"The jobs that kept it alive"</h2>
    <LinkTable chain={@chain}/>
  </section>
  <PaperRecords chain={@chain} book={@book}/>
  <MissTable chain={@chain} jobs={@book.jobs}/>
}

view Outlook(chain: Chain) {
  if chain.qualification.withdrawal is some(remark) {
    <p class="alert">"Withdrawn by {signed_text(remark.signed)}: {remark.reason}"</p>
  } else if chain.standing is :replaced {
    <p class="alert">"A later test covers everything that this one did."</p>
  } else {
    <Advice chain={chain}/>
  }
}

view TestFacts(qualification: Qualification) {
  <dl class="facts">
    <div><dt>"Process"</dt><dd>{qualification.scope.process.label}</dd></div>
    <div><dt>"Tested on"</dt><dd>{locale.date(qualification.tested_on)}</dd></div>
    if not qualification.certificate.is_blank() {
      <div><dt>"Certificate"</dt><dd>{qualification.certificate}</dd></div>
    }
    <div><dt>"Entered by"</dt><dd>{signed_text(qualification.entered)}</dd></div>
  </dl>
}

view Withdraw(qualification: Qualification) {
  var is_asking = false

  fn withdraw(reason: Reason) {
    await Server.qualifications.withdraw(qualification.id, reason)
  }

  <button on.click={@is_asking = true}>"Withdraw"</button>
  if @is_asking {
    <ReasonDialog
      title="Withdraw this qualification?"
      detail="It stops being current at once, and stays in the logbook with your reason. This can't be undone."
      accept="Withdraw for good"
      on.accept={await withdraw(value)}
      on.close={@is_asking = false}
    />
  }
}
