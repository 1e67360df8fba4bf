// The button with which an inspector confirms all of the jobs on the screen that aren't their own.
import icons { Icon }
import locale
import widgets/dialog
import widgets/toasts
import ../../share/revivals { Revival }
import ../../src/review { Waiting }
import ./impacts
import ./reading { reading }

pub view ConfirmAll(offered: List<Waiting>, revivals: List<Revival>, screen: reading) {
  fn confirm() {
    // The queue may move on behind the question, and the answer is only about these jobs.
    jobs = offered.map(waiting => copy waiting.job)
    is_sure = await dialog.confirm(
      question(offered),
      detail: (revivals.map(revival_text) + [warning(offered)]).join("\n\n"),
      accept: "Confirm for good",
    )
    if not is_sure { return }
    left_out = await screen.confirm_all(jobs, revivals)
    report(jobs.size - left_out.size, left_out.size)
  }

  if offered.size >= 2 {
    <button on.click={await confirm()}>
      <Icon name={icons.check_check}/>"Confirm all {offered.size}"
    </button>
  }
}

fn question(offered: [Waiting]) -> Text {
  welders = Set.of(offered.map(waiting => copy waiting.welder_id)).size
  "Confirm {offered.size} jobs by {welders.with_noun("welder", "welders")}?"
}

fn revival_text(revival: Revival) -> Text {
  held = "{revival.welder}'s {revival.scope.title()}"
  "{held}, shows as {revival.standing.name} and would be current again, to {locale.date(revival.last_day)}."
}

fn warning(offered: [Waiting]) -> Text {
  for_good = "This is for good. Once they're confirmed, nobody can change them or take them back."
  in_vain = offered.count(waiting => impacts.counts_towards_none(waiting.impacts))
  if in_vain == 0 { return for_good }
  "{in_vain.with_noun("of them counts", "of them count")} towards no qualification. {for_good}"
}

fn report(confirmed: Int, left: Int) {
  told = "{confirmed.with_noun("job was", "jobs were")} confirmed."
  if left == 0 {
    toasts.show(told, kind: :success)
  } else {
    toasts.show(
      "{told} {left.with_noun("was", "were")} left out, having been changed, deleted or decided on meanwhile.",
      kind: :warning,
      duration: 0s,
    )
  }
}
