// The workshop's qualifications and its welders, to search and sort.
import fields
import locale
import time { Date }
import extra/data_table { DataTable }
import ../../src/workshop { Watched, Welder, Workshop }
import ./chain_parts { StandingBadge, days_left_text, tone }

data WatchRow {
  welder: Text,
  title: Text,
  last_day: Date,
  days_left: Int,
  status: Text,
  watched: Watched,
}

WatchRow is fields.Fields

pub view WatchTable(shop: Workshop) {
  live rows = shop.qualifications.map(watched => WatchRow {
    welder: watched.welder,
    title: watched.title,
    last_day: watched.last_day,
    days_left: time.days_between(shop.today, watched.last_day),
    status: watched.standing.label,
    watched,
  })

  live columns = [
    data_table.column("title", "Qualification"),
    data_table.column("welder", "Welder", filter: true),
    data_table.column("last_day", "Last day"),
    data_table.column("days_left", "Time left"),
    data_table.column("status", "Status", filter: true),
  ]
  live table = data_table.table(@rows, row => row.watched.id, @columns)

  <DataTable table={@table} label="Qualifications">
    view cell(row, field) {
      match field {
        "title" => <a class="row-link" href="/qualifications/{row.watched.id}">{row.title}</a>
        "last_day" => "{locale.date(row.last_day)}"
        "days_left" => <TimeLeft row={row} today={shop.today}/>
        "status" => {
          <span class="chips">
            <StandingBadge standing={row.watched.standing}/>
            if row.watched.has_waiting_job { <span class="badge">"Job waiting"</span> }
          </span>
        }
        else => "{@table.cell_text(row, field)}"
      }
    }
  </DataTable>
}

// A full bar is six months.
view TimeLeft(row: WatchRow, today: Date) {
  if row.days_left < 0 {
    <span class="muted">"{(-row.days_left).with_noun("day", "days")} ago"</span>
    return
  }
  <span class="time-left">
    <span class="gauge {tone(row.watched.standing)}">
      <span style.width="{row.days_left * 100 / 184}%"></span>
    </span>
    {days_left_text(row.last_day, today)}
  </span>
}

data WelderRow { id: Text, name: Text, email: Text, alive: Int, next_lapse: Date?, last_job: Date? }

WelderRow is fields.Fields

pub view WelderTable(welders: List<Welder>) {
  live rows = welders.map(it => WelderRow {
    id: it.id,
    name: it.name,
    email: it.email,
    alive: it.alive,
    next_lapse: it.next_lapse,
    last_job: it.last_job,
  })

  live columns = [
    data_table.column("name", "Name"),
    data_table.column("email", "Email"),
    data_table.column("alive", "Qualifications alive"),
    data_table.column("next_lapse", "Next lapses after"),
    data_table.column("last_job", "Last confirmed job"),
  ]
  live table = data_table.table(@rows, row => row.id, @columns, default_sort: "name")

  <DataTable table={@table} label="Welders">
    view cell(row, field) {
      match field {
        "name" => <a class="row-link" href="/welders/{row.id}">{row.name}</a>
        "next_lapse" => "{date_or_dash(row.next_lapse)}"
        "last_job" => "{date_or_dash(row.last_job)}"
        else => "{@table.cell_text(row, field)}"
      }
    }
  </DataTable>
}

fn date_or_dash(day: Date?) -> Text { day.map(it => locale.date(it)) else "–" }
