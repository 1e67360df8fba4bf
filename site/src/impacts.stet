// Says what a job does for each qualification, and why.
import icons { Icon }
import locale
import time { Date }
import ../../share/effects { Effect, Impact }

pub fn counts_towards_none(impacts: [Impact]) -> Bool {
  not impacts.any(impact => impact.effect.counts_with_waiting())
}

pub view Impacts(impacts: List<Impact>, today: Date) {
  if counts_towards_none(impacts) {
    <p class="muted">"This job counts towards no qualification."</p>
  }
  if not impacts.is_empty() {
    <ul class="impacts">
      for impact in impacts { <ImpactRow impact={impact} today={today}/> }
    </ul>
  }
}

view ImpactRow(impact: Impact, today: Date) {
  <li class.counts={impact.effect.counts()}>
    <Icon name={if impact.effect.counts() { icons.link } else { icons.unlink }}/>
    <div>
      <a href="/qualifications/{impact.qualification_id}">{impact.scope.title()}</a>
      <small>{effect_text(impact.effect)}</small>
      if impact.effect is :extends(from, to) and from < today <= to {
        <small class="warning">
          "It shows as lapsed now. It would be current again, because this job is dated before the lapse."
        </small>
      }
    </div>
  </li>
}

pub fn effect_text(effect: Effect) -> Text {
  match effect {
    :carried(until) => "Carried it to {locale.date(until)}."
    :extends(from, to) => "Would move its last day from {locale.date(from)} to {locale.date(to)}."
    :adds_nothing(last_day) =>
      "It fits, but the qualification already runs to {locale.date(last_day)}."
    :needs_earlier_job => "Only in time if an earlier job that's waiting is confirmed."
    :too_late(last_day) => "Done after its last day, {locale.date(last_day)}."
    :before_test => "Done before the test."
    :after_withdrawal => "Done after it was withdrawn."
    :too_thin => "Goes thinner than the range."
    :too_thick => "Goes thicker than the range."
  }
}
