// The first screen, which is the workshop for an inspector and their own logbook for a welder.
import locale
import widgets/tabs
import ../../src/account
import ../../src/logbooks
import ../../src/review
import ../../src/workshop { Workshop }
import ./layout { Shell }
import ./logbook_screen { LogbookPage }
import ./workshop_tables { WatchTable, WelderTable }

table Tab        | label: Str {
  qualifications | "Qualifications"
  welders        | "Welders"
}

view HomeScreen(edit show: Tab = :qualifications) at "/" in Shell {
  live me = await Server.account.me()
  live book = await Server.logbooks.mine()
  live to_review = await Server.review.count()

  if @me.may_give_name {
    <p class="alert warning">
      <span>
        "You sign records as “{@me.name}”, which is no use to an auditor. "
        <a href="/account">"Give your own name"</a>
        "."
      </span>
    </p>
  }
  if @me.is_inspector {
    <InspectorsHome to_review={@to_review} show={edit @show}/>
  } else {
    <LogbookPage book={@book}/>
  }
}

view InspectorsHome(to_review: Int, edit show: Tab) {
  live overview = Server.workshop.overview()

  if @overview is some(shop) {
    <WorkshopPage shop={shop} to_review={to_review} show={edit @show}/>
  } else {
    <div class="skeleton" style.height="20rem" aria-busy="true"></div>
  }
}

view WorkshopPage(shop: Workshop, to_review: Int, edit show: Tab) {
  live current = shop.qualifications.count(it => it.standing is :current)
  live due_soon = shop.qualifications.count(it => it.standing is :due_soon)
  live lapsed = shop.qualifications.count(it => it.standing is :lapsed)

  <title>"Workshop"</title>
  <header>
    <hgroup><h1>"Workshop"</h1><p>"As of {locale.date(shop.today)}"</p></hgroup>
    <a class="button" href="/paste">"Bring in paper records"</a>
    if to_review > 0 {
      <a class="button primary" href="/review">"Review {to_review.with_noun("job", "jobs")}"</a>
    }
  </header>
  <dl class="stats">
    <div><dt>"Due soon"</dt><dd class.warning={@due_soon > 0}>{@due_soon}</dd></div>
    <div><dt>"Lapsed"</dt><dd class.danger={@lapsed > 0}>{@lapsed}</dd></div>
    <div><dt>"Current"</dt><dd>{@current}</dd></div>
  </dl>
  <tabs.Tabs
    id="workshop"
    aria-label="Lists"
    items={Tab.all}
    selected={@show}
    on.select={@show = value}
  >
    view label(tab) { {tab.label} }
  </tabs.Tabs>
  <tabs.Panel id="workshop">
    match @show {
      :qualifications if shop.qualifications.is_empty() => {
        <p class="empty">
          <span>
            "There are no qualifications yet. "
            <a href="/?show=welders">"Choose a welder"</a>
            " to enter their first."
          </span>
        </p>
      }
      :qualifications => <WatchTable shop={shop}/>
      :welders => <WelderTable welders={shop.welders}/>
    }
  </tabs.Panel>
}
