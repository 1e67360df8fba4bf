// The pieces of a qualification that several screens show.
import icons { Icon }
import locale
import time { Date }
import ../../share/chains { Chain, Rescue, Standing }

pub table tone(standing: Standing) -> Literal {
  :current                => "success"
  :due_soon               => "warning"
  :lapsed                 => "danger"
  :replaced or :withdrawn => "past"
}

pub view StandingBadge(standing: Standing) {
  <span class="badge {tone(standing)}">{standing.label}</span>
}

pub fn days_left_text(last_day: Date, today: Date) -> Text {
  days = time.days_between(today, last_day)
  if days == 0 { "Today is the last day" } else { "{days.with_noun("day", "days")} left" }
}

pub fn lapse_text(chain: Chain) -> Text {
  verb = if chain.standing.is_alive { "Lapses" } else { "Lapsed" }
  lapse = "{verb} after {locale.date(chain.last_day)}"
  withdrawn_on = chain.qualification.withdrawal?.signed.on else return lapse
  if withdrawn_on <= chain.last_day { return "Withdrawn on {locale.date(withdrawn_on)}" }
  "{lapse}, and withdrawn on {locale.date(withdrawn_on)}"
}

pub fn test_text(chain: Chain) -> Text {
  tested = "Tested on {locale.date(chain.qualification.tested_on)}"
  certificate = chain.qualification.certificate
  if certificate.is_blank() { tested } else { "{tested} · {certificate}" }
}

// What has to happen next, for a qualification that's alive or has lapsed.
pub view Advice(chain: Chain) {
  live scope = chain.qualification.scope
  live deadline = locale.date(chain.deadline())
  live is_hopeful = chain.needs_weld and chain.last_day_with_waiting > chain.last_day

  <ul class="advice">
    if chain.needs_weld {
      <li>
        <Icon name={icons.flame}/>
        <span>
          "To extend it, weld " <b>{@scope.title()}</b> ", by {@deadline}."
          if not chain.standing.is_alive { " This depends on the waiting work being confirmed." }
        </span>
      </li>
    } else if chain.rescue is some(rescue) {
      <RescueAdvice rescue={rescue}/>
    } else if chain.needs_test() {
      <li>
        <Icon name={icons.unlink}/>
        <span>
          "Work done after {locale.date(chain.last_day)} can't revive it. It needs a new test."
        </span>
      </li>
    }
    if @is_hopeful {
      <li>
        <Icon name={icons.hourglass}/>
        <span>
          "Work that was done in time is waiting for an inspector. Once confirmed, it runs to {locale.date(chain.last_day_with_waiting)}."
        </span>
      </li>
    }
  </ul>
}

view RescueAdvice(rescue: Rescue) {
  live rejected = rescue.jobs.filter(job => job.status is :rejected(_))

  <li>
    <Icon name={icons.pencil}/>
    <span>
      "It can still be saved, and would run to {locale.date(rescue.last_day)}, if "
      if rescue.jobs.any(job => job.status is :waiting) { "the waiting work is confirmed, and " }
      if @rejected.size == 1 { "this rejected job is" } else { "these rejected jobs are" }
      " corrected and confirmed: "
      for at, job in @rejected {
        if at > 0 { ", " }
        <a href="/jobs/{job.id}">{job.work.description}</a>
        " ({locale.date(job.work.done_on)})"
      }
      "."
    </span>
  </li>
}
