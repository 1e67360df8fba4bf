// A qualification's paper records, as its own record shows and prints them.
import fields
import locale
import time { Date }
import extra/data_table
import ../../share/chains { Chain }
import ../../share/logbook { Logbook, Paper, StruckPaper }
import ./job_parts { signed_text }
import ./paper_forms { StrikeButton }
import ./steps

pub view PaperRecords(chain: Chain, book: Logbook) {
  live number = chain.qualification.struck_papers.size

  if chain.qualification.paper is some(paper) {
    <section class="paper-record">
      <header>
        <h2>"Its paper record"</h2>
        if book.may_sign and chain.standing is not :withdrawn {
          <StrikeButton key={@number} chain={chain} number={@number} book={book}/>
        }
      </header>
      <PaperFacts paper={paper}/>
      <DateTable chain={chain}/>
    </section>
  }
  if not chain.qualification.struck_papers.is_empty() {
    <section>
      <h2>"Paper that was struck out, and counts for nothing"</h2>
      for at, struck in chain.qualification.struck_papers key at { <StruckRecord struck={struck}/> }
    </section>
  }
}

view PaperFacts(paper: Paper) {
  <dl class="facts">
    <div><dt>"Source"</dt><dd>{paper.source}</dd></div>
    <div><dt>"Signed by"</dt><dd>{signed_text(paper.signed)}</dd></div>
  </dl>
}

view StruckRecord(struck: StruckPaper) {
  <article class="card stack struck-paper">
    <PaperFacts paper={struck.paper}/>
    <p class="struck-dates">
      for day in struck.paper.dates key day { <s>{locale.date(day)}</s> }
    </p>
    <p class="alert">"Struck out by {signed_text(struck.strike.signed)}: {struck.strike.reason}"</p>
  </article>
}

// A date that came too late has no `gap` and no `until`.
data DateRow { day: Date, gap: Int? = none, until: Date? = none }

DateRow is fields.Fields

fn date_rows(chain: Chain) -> List<DateRow> {
  in_time = steps.of_chain(chain)
    .filter(step => step.link is none)
    .map(step => DateRow { day: step.day, gap: step.gap, until: step.until })
  (in_time + chain.paper_too_late.map(day => DateRow { day })).reversed()
}

// It isn't in pages, so that a printout has every date.
view DateTable(chain: Chain) {
  live rows = date_rows(chain)
  live columns = [
    data_table.column("day", "Paper date"),
    data_table.column("gap", "After a gap of"),
    data_table.column("until", "Carried it to", cell_class: "wrap"),
  ]
  live table = data_table.table(@rows, row => "{row.day}", @columns, is_paged: false)

  <data_table.Table table={@table} label="Paper dates" class="paper-dates">
    view cell(row, field) {
      match field {
        "day" => "{locale.date(row.day)}"
        "gap" => if row.gap is some(gap) { "{gap.with_noun("day", "days")}" } else { "–" }
        else => if row.until is some(until) {
          "{locale.date(until)}"
        } else {
          <span class="badge danger">"Too late"</span>
          " Came after the last day, {locale.date(chain.last_day)}."
        }
      }
    }
  </data_table.Table>
}
