// Every job in a logbook, to search, filter and sort.
import fields
import locale
import time { Date }
import extra/data_table { DataTable }
import ../../share/chains { Chain }
import ../../share/effects
import ../../share/logbook { Job, Logbook }
import ./job_parts

data JobRow {
  id: Text,
  description: Text,
  done_on: Date,
  kind: Text,
  range: Text,
  status: Text,
  kept_alive: List<Text>,
  job: Job,
}

JobRow is fields.Fields

fn JobRow.new(job: Job, all: [Chain]) -> JobRow {
  JobRow {
    id: job.id,
    description: job.work.description,
    done_on: job.work.done_on,
    kind: job.work.kind(),
    range: job.work.range(),
    status: job_parts.status_label(job.status),
    kept_alive: effects.of_job(job, all)
      .filter(impact => impact.effect is :carried(_))
      .map(impact => impact.scope.range()),
    job,
  }
}

pub view JobTable(book: Logbook, all: List<Chain>) {
  live rows = book.jobs.map(job => JobRow(job, all))
  live columns = [
    data_table.column("description", "Job"),
    data_table.column("done_on", "Done on"),
    data_table.column("kind", "Weld", filter: true),
    data_table.column("range", "Thickness", sortable: false),
    data_table.column("status", "Status", filter: true),
    data_table.column("kept_alive", "Kept alive", sortable: false),
  ]
  live table = data_table.table(@rows, row => row.id, @columns)

  if book.jobs.is_empty() {
    <p class="empty">"No jobs have been logged yet."</p>
  } else {
    <DataTable table={@table} label="Jobs">
      view cell(row, field) {
        match field {
          "description" => <a class="row-link" href="/jobs/{row.id}">{row.description}</a>
          "done_on" => "{locale.date(row.done_on)}"
          "status" => <job_parts.StatusBadge status={row.job.status}/>
          "kept_alive" => {
            <span class="chips">
              for i, range in row.kept_alive key i {
                <span class="badge primary">"{row.job.work.process.short_name} {range}"</span>
              }
              if row.kept_alive.is_empty() { <span class="muted">"–"</span> }
            </span>
          }
          else => "{@table.cell_text(row, field)}"
        }
      }
    </DataTable>
  }
}
