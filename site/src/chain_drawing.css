/* Everything in a drawing is placed from the line that its bead runs along. */
.drawing { --line: 2rem; position: relative; height: 6.75rem; margin: 0; overflow: hidden; direction: ltr; print-color-adjust: exact }
.drawing > * { position: absolute }
.drawing::before { content: ""; position: absolute; inset: auto 0 var(--line); border-top: 1px solid var(--border) }

.tone-success { --tone: var(--success-mark) }
.tone-warning { --tone: var(--warning-mark) }
.tone-danger { --tone: var(--destructive) }
.tone-past { --tone: var(--input) }

.tick { top: 0; bottom: var(--line); border-left: 1px solid var(--border); color: var(--muted-foreground); font-size: .75rem; line-height: 1.1rem }
.tick span { position: absolute; left: .3rem }
.today { bottom: calc(var(--line) - .6rem); border-color: var(--foreground) }
.today span { left: 0; translate: -50%; padding: 0 .4rem; border-radius: 4px; background: var(--foreground); color: var(--background); font-weight: 600 }

.bead {
  bottom: calc(var(--line) - 5px);
  height: 10px;
  border-radius: 5px;
  background: radial-gradient(circle at 0 50%, transparent 4px, #fff6 5px, transparent 6.5px) 0 0 / 7px 100%, var(--input);
}
.bead.ahead { border-radius: 0; background: color-mix(in srgb, var(--tone) 45%, var(--card)) }

.arc { bottom: calc(var(--line) + 5px); border: 2px solid var(--primary-text); border-bottom: 0; border-radius: 50% 50% 0 0 / 100% 100% 0 0 }
.arc.last { border-color: var(--tone); border-style: dashed; border-bottom: 0 }

.mark { display: block; box-sizing: border-box; width: 14px; height: 14px; border-radius: 50%; box-shadow: 0 0 0 1.5px var(--card) }
.drawing .mark { bottom: var(--line); translate: -50% 50% }
a.mark:hover { z-index: 1; scale: 1.3 }
/* With no ring, jobs that are close together merge into one bead. */
.mark.counted { background: var(--primary-text); box-shadow: none }
.mark.hoped { border: 2.5px solid var(--primary-text); background: var(--card) }
.mark.test { z-index: 1; width: 13px; height: 13px; border-radius: 2px; background: var(--foreground); transform: rotate(45deg) }
.mark.end { width: 4px; height: 22px; margin: 0; border-radius: 2px; background: var(--tone, var(--input)) }
.mark.late {
  border-radius: 0;
  background: var(--destructive);
  clip-path: polygon(15% 0, 50% 35%, 85% 0, 100% 15%, 65% 50%, 100% 85%, 85% 100%, 50% 65%, 15% 100%, 0 85%, 35% 50%, 0 15%);
}
.mark.paper, .mark.paper-late { width: 12px; height: 18px; border: 2px solid var(--primary-text); border-radius: 1px; background: var(--card) }
.mark.paper-late {
  border-color: var(--destructive);
  background: linear-gradient(to top left, transparent 42%, var(--destructive) 43% 57%, transparent 58%), var(--card);
}

.date { bottom: 0; translate: -50%; color: var(--muted-foreground); font-size: .75rem; white-space: nowrap }
.date.final { color: var(--foreground); font-weight: 650 }

.legend { display: flex; flex-wrap: wrap; gap: .25rem 1rem; margin: 0; padding: 0; color: var(--muted-foreground); font-size: .8rem; print-color-adjust: exact }
.legend li { display: flex; align-items: center; gap: .35rem; margin: 0 }
.legend .mark { scale: .8 }

@media screen and (max-width: 60rem) {
  .date:not(.final), .tick.near span { display: none }
}
