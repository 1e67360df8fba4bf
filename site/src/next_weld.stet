// The weld that would prevent the next lapse, and those that follow it.
import icons { Icon }
import locale
import ../../share/chains { Chain }
import ../../share/logbook { Logbook }
import ../../share/plan { Weld }
import ./chain_parts { days_left_text }

pub view NextWelds(book: Logbook, all: List<Chain>) {
  live welds = plan.welds_for(all)

  first = @welds.first() else return

  <aside class="next-welds dark" aria-label="What to weld next">
    <FirstWeld weld={first} book={book}/>
    if @welds.size > 1 {
      <div class="later">
        <p class="eyebrow">"After that"</p>
        <ol>
          for weld in @welds[1..] key weld.scope.title() {
            <li>
              <b>{weld.scope.title()}</b>
              <small>{later_text(weld)}</small>
              if proviso(weld) is some(text) { <small>{text}</small> }
            </li>
          }
        </ol>
      </div>
    }
  </aside>
}

// Any weld in the urgent qualification's own range prevents the lapse, so a narrower one is only
// offered as a tip.
view FirstWeld(weld: Weld, book: Logbook) {
  urgent = weld.extends.first() else return
  scope = urgent.qualification.scope
  others = weld.extends[1..].map(chain => chain.qualification.scope.range())

  <div class="first">
    <p class="eyebrow">"To prevent the next lapse"</p>
    <h2>"Weld {scope.title()}"</h2>
    <p class="deadline">
      "By {locale.date(weld.deadline, :long)} · {days_left_text(weld.deadline, book.today)}"
    </p>
    if not others.is_empty() {
      noun = if others.size == 1 { "qualification" } else { "qualifications" }
      <p class="tip">
        if weld.scope == scope {
          "The"
        } else {
          "Keep it to " <b>{weld.scope.range()}</b> ", and the"
        }
        " same job also extends the {locale.list(others)} {noun}."
      </p>
    }
    if proviso(weld) is some(text) { <p class="tip">{text}</p> }
    if urgent.standing.is_alive and urgent.last_day_with_waiting > urgent.last_day {
      <p class="tip">"A job like this is already waiting for an inspector."</p>
    }
    if book.is_own {
      <a class="button" href="/log?process={scope.process.name}&metal={scope.metal.name}">
        <Icon name={icons.flame}/>"Log this weld"
      </a>
    }
  </div>
}

fn later_text(weld: Weld) -> Text {
  deadline = "By {locale.date(weld.deadline)}"
  count = weld.extends.size
  if count == 1 { deadline } else { "{deadline}, for {count} qualifications" }
}

// A weld does nothing for a qualification that has lapsed, unless its waiting jobs are confirmed.
fn proviso(weld: Weld) -> Text? {
  lapsed = weld.extends
    .filter(chain => not chain.standing.is_alive)
    .map(chain => chain.qualification.scope.range())
  if lapsed.is_empty() { return none }
  (words, them) = if lapsed.size == 1 {
    ("qualification shows", "it")
  } else {
    ("qualifications show", "them")
  }

  "The {locale.list(lapsed)} {words} as lapsed, so extending {them} depends on the waiting work being confirmed."
}
