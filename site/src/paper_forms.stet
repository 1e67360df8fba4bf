// How an inspector adds a paper record or strikes one out, having seen what that would do.
import locale
import router
import widgets/toasts
import ../../share/chains { Chain }
import ../../share/logbook { Logbook, Qualification }
import ../../share/paper
import ../../share/welds { Reason, Source }
import ../../src/logbooks
import ../../src/papers
import ./chain_parts { StandingBadge }
import ./layout { Field, Shell }
import ./reason_dialog { ReasonDialog }

view AddPaper(id: Text) at "/qualifications/{id}/paper" in Shell {
  live found = await Server.logbooks.with_qualification(id)
  live held = @found.qualification

  <title>"Add a paper record"</title>
  <header>
    <hgroup>
      <h1>"Add a paper record"</h1>
      <p>"To {@found.book.welder}'s " <a href="/qualifications/{id}">{@held.scope.title()}</a></p>
    </hgroup>
  </header>
  if not @found.book.may_sign {
    <p class="alert">"Only an inspector can add a paper record, and never to their own."</p>
  } else if @held.withdrawal is not none {
    <p class="alert">"This qualification has been withdrawn."</p>
  } else if @held.paper is not none {
    <p class="alert">"It already has a paper record. Strike that out to add another."</p>
  } else {
    <PaperForm held={@held} book={@found.book}/>
  }
}

view PaperForm(held: Qualification, book: Logbook) {
  var typed = ""

  fn add(source: Source, dates: Text) {
    await Server.papers.add(held.id, source, paper.read_dates(dates))
    toasts.show("The paper record has been added.", kind: :success)
    router.push("/qualifications/{held.id}")
  }

  // allow(unchecked-edit): the saved dates are only a hint, and a record never replaces another.
  <form class="card short-form" key={held.id} on.submit={await add(form)}>
    <Field label="Source" name="source" placeholder="Continuity binder 2" required/>
    <div>
      <label>
        "Dates"
        <textarea name="dates" rows="5" on.input={@typed = value} required></textarea>
      </label>
      <small class="muted">
        "The days on which the paper shows work that this qualification covers, one to a line, "
        "from {held.tested_on} to {held.entered.on}."
      </small>
    </div>
    <div class="stack" aria-live="polite">
      if not @typed.is_blank() {
        match outcome_of(@typed, held, book) {
          :chain(after) => <Outcome before={chains.of(held, book)} after={after}/>
          :refused(why) => <p class="muted">{why}</p>
        }
      }
    </div>
    <p class="muted">
      "A paper record can't be edited. To mend one, strike it out and add another."
    </p>
    <footer>
      <button class="primary">"Add the record"</button>
      <button type="button" on.click={router.push("/qualifications/{held.id}")}>"Cancel"</button>
    </footer>
  </form>
}

type Typed = chain(Chain) | refused(Text)

fn outcome_of(typed: Str, held: Qualification, book: Logbook) -> Typed {
  dates = paper.checked_dates(paper.read_dates(typed), held.tested_on, held.entered.on) catch e {
    return :refused(e.message)
  }

  :chain(paper.chain_with(dates, held, book))
}

// Draw this with `number` as its key, so that its dialog closes if the record is replaced.
pub view StrikeButton(chain: Chain, number: Int, book: Logbook) {
  var is_asking = false

  fn strike(reason: Reason) {
    await Server.papers.strike(chain.qualification.id, number, reason)
  }

  <button class="screen-only" on.click={@is_asking = true}>"Strike out"</button>
  if @is_asking {
    <ReasonDialog
      title="Strike out this paper record?"
      detail="Its dates stop counting at once, and stay on the record with your reason, which {book.welder} will see. This can't be undone."
      accept="Strike out for good"
      on.accept={await strike(value)}
      on.close={@is_asking = false}
    >
      <Outcome before={chain} after={paper.chain_with([], chain.qualification, book)}/>
    </ReasonDialog>
  }
}

view Outcome(before: Chain, after: Chain) {
  live last_day = locale.date(after.last_day)

  <p class="row outcome">
    <StandingBadge standing={after.standing}/>
    <span>"Its last day would be {@last_day}."</span>
  </p>
  if after.standing.is_alive and not before.standing.is_alive {
    <p class="alert warning">"It has lapsed. It would come alive, and run to {@last_day}."</p>
  } else if before.standing.is_alive and not after.standing.is_alive {
    <p class="alert warning">"It's alive now. It would have lapsed after {@last_day}."</p>
  }
}
