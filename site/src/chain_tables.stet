// The jobs that are in a qualification's chain, and those of the same kind that aren't.
import fields
import locale
import time { Date }
import extra/data_table
import ../../share/chains { Chain }
import ../../share/effects
import ../../share/logbook { Job }
import ./impacts
import ./job_parts
import ./steps

data LinkRow {
  id: Text,
  job: Text,
  done_on: Date,
  range: Text,
  gap: Int,
  until: Date,
  confirmed: Text,
}

LinkRow is fields.Fields

fn link_rows(chain: Chain) -> List<LinkRow> {
  var rows = List<LinkRow>()
  for step in steps.of_chain(chain) {
    link = chain.links[step.link else continue]
    rows.push(LinkRow {
      id: link.id,
      job: link.work.description,
      done_on: step.day,
      range: link.work.range(),
      gap: step.gap,
      until: step.until,
      confirmed: if link.status is :confirmed(signed) { job_parts.signed_text(signed) } else { "" },
    })
  }

  rows.reversed()
}

// It isn't in pages, so that a printout has every link.
pub view LinkTable(chain: Chain) {
  live rows = link_rows(chain)
  live columns = [
    data_table.column("job", "Job", cell_class: "wrap"),
    data_table.column("done_on", "Done on", cell_class: "day"),
    data_table.column("range", "Thickness", sortable: false),
    data_table.column("gap", "After a gap of"),
    data_table.column("until", "Carried it to", cell_class: "day"),
    data_table.column("confirmed", "Confirmed by", sortable: false, cell_class: "wrap"),
  ]
  live table = data_table.table(@rows, row => row.id, @columns, is_paged: false)

  if @rows.is_empty() {
    <p class="empty">"No confirmed job has extended it."</p>
  } else {
    <data_table.Table table={@table} label="Links" class="links">
      view cell(row, field) {
        match field {
          "job" => <a class="row-link" href="/jobs/{row.id}">{row.job}</a>
          "done_on" => "{locale.date(row.done_on)}"
          "gap" => "{row.gap.with_noun("day", "days")}"
          "until" => "{locale.date(row.until)}"
          else => "{@table.cell_text(row, field)}"
        }
      }
    </data_table.Table>
  }
}

data MissRow { id: Text, job: Text, done_on: Date, range: Text, why: Text }

MissRow is fields.Fields

fn miss_row(job: Job, chain: Chain) -> MissRow? {
  work = job.work
  if work.done_on < chain.qualification.tested_on { return none }
  effect = try effects.on_chain(work, job.status is :confirmed(_), chain)
  why: Text = match job.status {
    :confirmed(_) if effect.counts() => return none
    :waiting if effect.counts() => "Waiting for an inspector."
    :rejected(_) => "Rejected."
    else => impacts.effect_text(effect)
  }

  MissRow { id: job.id, job: work.description, done_on: work.done_on, range: work.range(), why }
}

pub view MissTable(chain: Chain, jobs: List<Job>) {
  live rows = jobs.filter_map(job => miss_row(job, chain))
  live columns = [
    data_table.column("job", "Job", cell_class: "wrap"),
    data_table.column("done_on", "Done on", cell_class: "day"),
    data_table.column("range", "Thickness", sortable: false),
    data_table.column("why", "Why not", cell_class: "wrap"),
  ]
  live table = data_table.table(@rows, row => row.id, @columns)

  if @rows.is_empty() { return }
  <section class="screen-only">
    <h2>"Similar jobs since the test that don't count"</h2>
    <data_table.Table table={@table} label="Jobs that don't count" class="misses">
      view cell(row, field) {
        match field {
          "job" => <a class="row-link" href="/jobs/{row.id}">{row.job}</a>
          "done_on" => "{locale.date(row.done_on)}"
          else => "{@table.cell_text(row, field)}"
        }
      }
    </data_table.Table>
    if @table.page_count > 1 { <data_table.Footer table={@table}/> }
  </section>
}
