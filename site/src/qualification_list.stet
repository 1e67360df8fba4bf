// The qualifications in a logbook.
import time { Date }
import ../../share/chains { Chain }
import ./axis { Axis }
import ./chain_drawing { ChainDrawing }
import ./chain_parts { Advice, StandingBadge, days_left_text, lapse_text, test_text }

pub view QualificationList(all: List<Chain>, today: Date) {
  live open = all.filter(chain => not chain.is_past())
  live past = all.filter(chain => chain.is_past())
  live shared = axis.shared_by(@open, today)

  if all.is_empty() {
    <p class="empty">"There are none yet. An inspector enters each one after its test."</p>
  }
  for chain in @open key chain.qualification.id {
    <QualificationCard chain={chain} axis={@shared} today={today}/>
  }
  if not @past.is_empty() {
    <ul class="list past-list" aria-label="Past qualifications">
      for chain in @past key chain.qualification.id {
        <li>
          <div>
            <a href="/qualifications/{chain.qualification.id}">
              {chain.qualification.scope.title()}
            </a>
            <small>"{test_text(chain)} · {lapse_text(chain)}"</small>
          </div>
          <StandingBadge standing={chain.standing}/>
        </li>
      }
    </ul>
  }
}

view QualificationCard(chain: Chain, axis: Axis, today: Date) {
  <article class="card stack qualification">
    <header class="card-head">
      <hgroup>
        <h3>
          <a href="/qualifications/{chain.qualification.id}">{chain.qualification.scope.title()}</a>
        </h3>
        <p>{test_text(chain)}</p>
      </hgroup>
      <div class="lapse">
        <b>{lapse_text(chain)}</b>
        <span class="row">
          if chain.standing.is_alive { <small>{days_left_text(chain.last_day, today)}</small> }
          <StandingBadge standing={chain.standing}/>
        </span>
      </div>
    </header>
    <ChainDrawing chain={chain} axis={axis} today={today}/>
    <footer class="card-foot">
      <Advice chain={chain}/>
      <a href="/qualifications/{chain.qualification.id}">"Full record"</a>
    </footer>
  </article>
}
