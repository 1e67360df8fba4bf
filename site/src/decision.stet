// The buttons with which an inspector confirms or rejects a job.
import icons { Icon }
import locale
import widgets/dialog
import widgets/toasts
import ../../share/logbook { Job }
import ../../share/welds { Reason }
import ./reading { reading }
import ./reason_dialog { ReasonDialog }

pub view Decision(job: Job, welder: Str, screen: reading) {
  live work = job.work
  var is_rejecting = false

  fn confirm() {
    summary = "{welder} did {@work.kind()}, {@work.range()}, on {locale.date(@work.done_on)}."
    is_sure = await dialog.confirm(
      "Confirm “{@work.description}”?",
      detail: "{summary} Once it's confirmed, nobody can change it or take it back.",
      accept: "Confirm for good",
    )
    if not is_sure { return }
    await screen.confirm(job)
    toasts.show("The job is confirmed.", kind: :success)
  }

  fn reject(reason: Reason) {
    await screen.reject(job, reason)
    toasts.show("The job has gone back to its welder.")
  }

  <div class="row">
    <button class="primary" aria-label="Confirm {@work.description}" on.click={await confirm()}>
      <Icon name={icons.check}/>"Confirm"
    </button>
    <button aria-label="Reject {@work.description}" on.click={@is_rejecting = true}>
      "Reject"
    </button>
  </div>
  if @is_rejecting {
    <ReasonDialog
      title="Reject “{@work.description}”?"
      detail="{welder} will see your reason, and can correct the job and send it again."
      accept="Reject the job"
      on.accept={await reject(value)}
      on.close={@is_rejecting = false}
    />
  }
}
