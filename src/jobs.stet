// What a welder does with their own jobs.
import server/backend { ServerZone, Tx }
import server/private_rows { Private }
import ../share/welds { Work }
import ./calendar
import ./state { Job, State }

// Returns the new job's id.
export mutation log(edit db: State, edit tx: Tx, zone: ServerZone, work: Work) -> Text {
  today = calendar.date_at(tx.now, zone)
  calendar.check_has_come(work.done_on, today, "done_on")
  id = tx.new_id()
  db.jobs.insert(id, Private(tx.user_id, Job { work, logged_on: today }))
  id
}
