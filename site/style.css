@import "stet/look";

/* Blued steel, with the orange of a cooling weld kept for what to do next. */
@palette { color: #1f5f9f; gray: cool }

:root { --ember: #ff8a3d; --steel: #16202b; --radius: 8px; --font-size: 15px }

.shell > header { background: var(--steel); color: var(--foreground) }
.brand svg { background: none; color: var(--ember); scale: 1.35 }
.shell nav .badge { background: var(--ember); color: #1c1005; font-weight: 650 }
.shell > header > .row { flex: 0 1 auto; flex-wrap: nowrap; min-width: 0 }
.who { display: flex; align-items: center; gap: .5rem; min-width: 0; color: inherit; text-decoration: none }
.who .wide-only { overflow: hidden; text-overflow: ellipsis; white-space: nowrap }

.pair { display: grid; grid-template-columns: repeat(auto-fit, minmax(10rem, 1fr)); gap: 1rem; align-items: start }
.chips { display: inline-flex; flex-wrap: wrap; gap: .25rem }
.stats { grid-template-columns: repeat(3, 1fr) }
.short-form { max-width: 32rem }
.with-aside { display: grid; grid-template-columns: minmax(0, 1fr) 22rem; gap: 2rem; align-items: start }

dialog p { white-space: pre-line; overflow-wrap: anywhere }
hgroup, .advice { overflow-wrap: anywhere }
:is(hgroup, .advice) a { unicode-bidi: isolate }
.alert { max-width: none; overflow-wrap: anywhere }
.card > :is(header, footer, p) { margin-block: 0 }
.card-head h3 { font-size: 1.1rem }
.card-head { display: flex; flex-wrap: wrap; align-items: center; gap: .5rem .75rem }
.card-head hgroup { flex: 1 1 14rem; min-width: 0 }
.card-head h2 a, .card-head h3 a { color: inherit; text-decoration: none }
.card-head :is(h2, h3) a:hover { text-decoration: underline }
.card-foot { display: flex; flex-wrap: wrap; justify-content: space-between; align-items: end; gap: .5rem 1.5rem }
.facts { display: grid; grid-template-columns: repeat(auto-fit, minmax(8.5rem, 1fr)); gap: .75rem 1.5rem; margin: 0 }
.facts dt { color: var(--muted-foreground); font-size: .85em; font-weight: 400 }
.facts dd { margin: 0; font-weight: 600; overflow-wrap: anywhere }

.lapse { display: grid; gap: .25rem; justify-items: end }
.lapse small { color: var(--muted-foreground) }
.advice { display: grid; gap: .4rem; margin: 0; padding: 0; list-style: none }
.advice li { display: flex; gap: .5rem; margin: 0 }
.advice svg { flex: none; margin-top: .2em; color: var(--muted-foreground) }
/* A record's tables wrap what people have typed, so that no date or signature is cut short. */
:is(.links, .paper-dates, .misses) {
  table { table-layout: auto; min-width: 0 }
  td { white-space: normal }
  td.wrap { min-width: 4rem; overflow-wrap: anywhere }
  td.day { box-sizing: content-box; min-width: 5.75rem }
}
@media screen { .links { max-height: 70vh } }
@media print { .screen-only, .shell > header { display: none } }

.welcome { display: grid; grid-template-columns: 1fr 1fr; align-items: center; min-height: 100dvh; padding: 0 }
.pitch { display: grid; align-content: center; align-self: stretch; gap: 1.5rem; padding: clamp(1.5rem, 6vw, 6rem); background: var(--steel); color: var(--foreground) }
.pitch .brand { display: flex; align-items: center; gap: .5rem; font-size: 1.25rem; font-weight: 650 }
.pitch h1 { font-size: clamp(1.6rem, 3.6vw, 3rem); line-height: 1.1 }
.pitch p { max-width: 30rem; font-size: 1.1rem }
.pitch .bead {
  height: 22px;
  border-radius: 11px;
  background:
    radial-gradient(circle at 0 50%, transparent 11px, #0007 12px 13px, transparent 14px) 0 0 / 14px 100%,
    linear-gradient(90deg, #64748b, #3b82c4 45%, #a06bb8 65%, var(--ember) 85%, #ffe9a8);
}
@media (max-width: 50rem) {
  .with-aside { grid-template-columns: minmax(0, 1fr) }
  .lapse { display: flex; flex: 1 1 100%; flex-wrap: wrap; justify-content: space-between; align-items: center }
  .welcome { grid-template-columns: 1fr; align-content: start; gap: 1.5rem }
}

.sign-in { width: min(100% - 2rem, 24rem); margin-inline: auto }
.signed-out { visibility: hidden }
.sign-in-again { width: 26rem; border: 0; background: none; box-shadow: none }
.sign-in-again[open] { display: grid; gap: 1rem }
.sign-in-again > .row { order: -1 }
.sign-in-again::backdrop { background: var(--background) }
