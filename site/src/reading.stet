// An open screen updates itself, so a job on it may not be the one that the inspector read. Each of
// their decisions goes through here, and is stopped once if the job has changed meanwhile.
//
// `calls.deciding_on` isn't enough for this. It forgets an old change after any other decision, and
// misses one that brought the button, or that came with the answer to a save.
import calls { CallError, Seen }
import ../../share/logbook { Job }
import ../../share/revivals { Revival }
import ../../share/welds { Reason }
import ../../src/review

// Make one for the whole screen, since a card or a button may come and go. `has_more` says that
// other jobs are waiting to take the place of these.
pub helper reading(shown: List<Job>, has_more: Bool = false, revivals: List<Revival> = []) {
  var memory = Memory.of(shown, has_more)

  // A handler only has its parameters as they were when it began, before its question.
  var latest_revivals = revivals

  task follow {
    restart on shown, has_more, revivals

    @memory.draw(shown, has_more)
    @latest_revivals = revivals
  }

  pub fn confirm(job: Job) { await decide(job, seen => await Server.review.confirm(seen)) }

  pub fn reject(job: Job, reason: Reason) {
    await decide(job, seen => await Server.review.reject(seen, reason))
  }

  fn decide(job: Job, send: fn(Seen<Job>) fails CallError) {
    @memory.check_one(job.id)

    // allow(unchecked-edit): it has just been checked.
    await while_deciding([job], () => await send(Seen.of(job))) catch e {
      // The server has stopped them, so the change that came with its answer needn't too.
      if e.code == changed_elsewhere { _ = @memory.changed.swap_remove(job.id) }
      fail e
    }
  }

  // Returns the jobs that the server left out. Tell the inspector, since that counts as a stop.
  pub fn confirm_all(jobs: List<Job>, warned_of: List<Revival>) -> List<Job> {
    @memory.check_all(is_warning_stale: warned_of != @latest_revivals)

    // allow(unchecked-edit): they have just been checked.
    confirmed = await while_deciding(jobs, () => await Server.review.confirm_all(Seen.of(jobs)))
    left_out = jobs.filter(job => not confirmed.has(job.id))
    for job in left_out { _ = @memory.changed.swap_remove(job.id) }
    left_out
  }

  // By the time that this ends, the screen that came with the server's answer has been drawn.
  fn while_deciding<T>(jobs: List<Job>, send: fn() -> T fails CallError) -> T {
    for job in jobs { @memory.deciding.add(job.id) }
    on_exit(() => @memory.deciding.retain(id => not jobs.any(job => job.id == id)))
    answer = await send() catch e {
      await next_draw()
      fail e
    }

    await next_draw()
    answer
  }
}

// Its sets hold jobs' ids.
data Memory {
  last_drawn: Map<Text, Job>,  // Each job as it was last shown, even if it has since gone.
  on_screen: Set<Text>,
  has_more: Bool,
  changed: Set<Text> = Set(),    // The inspector has yet to be stopped for these.
  deciding: Set<Text> = Set(),   // Their decision on these is on its way.
  has_other_jobs: Bool = false,  // Someone else has added a job to the screen, or taken one off.
}

fn Memory.of(shown: [Job], has_more: Bool) -> Memory {
  Memory { last_drawn: Map.of(shown, job => (job.id, job)), on_screen: ids_of(shown), has_more }
}

fn ids_of(jobs: [Job]) -> Set<Text> { Set.of(jobs.map(job => copy job.id)) }

fn Memory.draw(edit self, shown: [Job], has_more: Bool) {
  for job in shown {
    if @last_drawn.get(job.id) is some(was) and was != job { @changed.add(job.id) }
    @last_drawn[job.id] = job
  }

  before = replace(edit @on_screen, ids_of(shown))
  gone = before.keys().filter(id => not @on_screen.has(id))
  has_new = shown.any(job => not before.has(job.id))

  // In a long queue, the inspector's own decision changes which jobs are the first 50.
  has_moved_on = @has_more and gone.any(id => @deciding.has(id))
  if not has_moved_on and (has_new or gone.any(id => not @deciding.has(id))) {
    @has_other_jobs = true
  }

  @has_more = has_more
}

fn Memory.check_one(edit self, id: Str) {
  if not @changed.has(id) { return }
  _ = @changed.swap_remove(id)
  fail stop()
}

// One stop does for the whole screen.
fn Memory.check_all(edit self, is_warning_stale: Bool) {
  has_changes = @on_screen.keys().any(id => @changed.has(id))
  if not (has_changes or @has_other_jobs or is_warning_stale) { return }
  @has_other_jobs = false
  for id in @on_screen { _ = @changed.swap_remove(id) }
  fail stop()
}

const changed_elsewhere = "changed_elsewhere"

fn stop() -> CallError {
  message = "That wasn't saved, because this has changed since you opened it. Please check it and try again."
  calls.invalid(message).with_code(changed_elsewhere)
}
