// Every job in a logbook, to search, filter and sort.
import fields
import locale
import time { Date }
import extra/data_table { DataTable }
import ../../share/logbook { Job, Logbook }
import ./job_parts

data JobRow {
  id: Text,
  description: Text,
  done_on: Date,
  kind: Text,
  range: Text,
  status: Text,
  job: Job,
}

JobRow is fields.Fields

fn JobRow.new(job: Job) -> JobRow {
  JobRow {
    id: job.id,
    description: job.work.description,
    done_on: job.work.done_on,
    kind: job.work.kind(),
    range: job.work.range(),
    status: job_parts.status_label(job.status),
    job,
  }
}

pub view JobTable(book: Logbook) {
  live rows = book.jobs.map(job => JobRow(job))
  live columns = [
    data_table.column("description", "Job"),
    data_table.column("done_on", "Done on"),
    data_table.column("kind", "Weld", filter: true),
    data_table.column("range", "Thickness", sortable: false),
    data_table.column("status", "Status", filter: true),
  ]
  live table = data_table.table(@rows, row => row.id, @columns)

  if book.jobs.is_empty() {
    <p class="empty">"No jobs have been logged yet."</p>
  } else {
    <DataTable table={@table} label="Jobs">
      view cell(row, field) {
        match field {
          "description" => <a class="row-link" href="/jobs/{row.id}">{row.description}</a>
          "done_on" => "{locale.date(row.done_on)}"
          "status" => <job_parts.StatusBadge status={row.job.status}/>
          else => "{@table.cell_text(row, field)}"
        }
      }
    </DataTable>
  }
}
