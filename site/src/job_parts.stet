// The pieces of a job that several screens show.
import locale
import time
import ../../share/logbook { Job, Signature, Status }

pub fn status_label(status: Status) -> Str {
  match status {
    :waiting => "Waiting"
    :confirmed(_) => "Confirmed"
    :rejected(_) => "Rejected"
  }
}

pub view StatusBadge(status: Status) {
  <span class="badge" class.success={status is :confirmed(_)} class.danger={status is :rejected(_)}>
    {status_label(status)}
  </span>
}

// An inspector needs to know how long after the work a job was logged, since it counts from the
// day it was done.
pub view JobFacts(job: Job) {
  live delay = time.days_between(job.work.done_on, job.logged_on)

  <dl class="facts">
    <div><dt>"Weld"</dt><dd>{job.work.kind()}</dd></div>
    <div><dt>"Thickness"</dt><dd>{job.work.range()}</dd></div>
    <div><dt>"Done on"</dt><dd>{locale.date(job.work.done_on)}</dd></div>
    <div>
      <dt>"Logged"</dt>
      <dd>
        if @delay == 0 { "The same day" } else { "{@delay.with_noun("day", "days")} later" }
      </dd>
    </div>
  </dl>
}

// A right-to-left override in the name would write the date backwards too.
pub fn signed_text(signed: Signature) -> Text {
  "{signed.inspector.replace("\u{202e}", "")} on {locale.date(signed.on)}"
}

// What the inspectors have said about a job.
pub view JobRemarks(job: Job) {
  match job.status {
    :confirmed(signed) => <p class="alert success">
      "Confirmed by {signed_text(signed)}. It can't be changed."
    </p>
    :rejected(remark) => <p class="alert danger">
      "Rejected by {signed_text(remark.signed)}: {remark.reason}"
    </p>
    :waiting => if job.answers is some(remark) {
      <p class="alert">
        "Sent again after it was rejected by {signed_text(remark.signed)}: {remark.reason}"
      </p>
    }
  }
}
