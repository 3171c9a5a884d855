@import "stet/look";

/* The build works out the page's colors from this one. */
@palette { color: #c2410c; gray: warm }

.sign-in { width: 100%; max-width: 24rem; margin-inline: auto }
.signed-out { visibility: hidden }
.sign-in-again { width: 26rem; border: 0; background: none; box-shadow: none }
.sign-in-again[open] { display: grid; gap: 1rem }
.sign-in-again > .row { order: -1 }
.sign-in-again::backdrop { background: var(--background) }
fieldset[name=code] { display: contents }

.welcome {
  display: grid;
  grid-template-columns: repeat(auto-fit, minmax(min(100%, 20rem), 1fr));
  align-content: center;
  align-items: center;
  gap: 2.5rem;
  max-width: 60rem;
  min-height: 100dvh;
  margin-inline: auto;
  padding: 1.5rem;
}
.welcome h1 { font-size: clamp(2rem, 5vw, 3.25rem); line-height: 1.05 }
.welcome > .stack { min-width: 0 }
.welcome h1 + p { color: var(--muted-foreground); font-size: 1.125rem }

.brand { display: flex; align-items: center; gap: 0.5rem; color: inherit; font-weight: 650; text-decoration: none }
.brand svg {
  box-sizing: border-box;
  width: 1.75rem;
  height: 1.75rem;
  padding: 0.25rem;
  border-radius: 0.5rem;
  background: var(--primary);
  color: var(--primary-foreground);
}

/* These can have a name in them, which may be one long word. */
main :is(h1, p) { overflow-wrap: anywhere }

.one-column { width: 100%; max-width: 32rem; margin-inline: auto }
.time-zone input { width: 100% }
.emblem { width: 2.5rem; height: 2.5rem; color: var(--primary-text) }

.panels { display: grid; gap: 1rem; align-items: start; grid-template-columns: minmax(0, 1fr) }
@media (min-width: 56rem) {
  .panels { grid-template-columns: minmax(0, 3fr) minmax(0, 2fr) }
  .panels.morning > :last-child { order: -1 }
  .panels.even { grid-template-columns: repeat(2, minmax(0, 1fr)) }
}

:root { --hot: light-dark(#ea580c, #fb923c); --cold: light-dark(#0369a1, #7dd3fc) }

.week { display: flex; align-items: center; gap: 0.25rem }
.week [role=tablist] { display: grid; flex: 1; grid-template-columns: repeat(7, minmax(0, 1fr)); gap: 0.5rem; overflow: visible; border: 0; box-shadow: none }
.week [role=tab] {
  display: grid;
  grid-template-columns: minmax(0, 1fr);
  gap: 0.375rem;
  height: auto;
  margin: 0;
  padding: 0.5rem 0.625rem;
  border: 1px solid var(--border);
  border-radius: var(--radius);
  background: var(--card);
  box-shadow: none;
}
.week [role=tab][aria-selected=true] { border-color: var(--primary); box-shadow: 0 0 0 1px var(--primary) }
.tile-date b { color: var(--foreground) }
.tile-time:not(.muted) { color: var(--primary-text); font-weight: 650 }
@media (max-width: 40rem) {
  .week { flex-wrap: wrap; justify-content: space-between }
  .week [role=tablist] { flex-basis: 100%; order: -1; gap: 0.25rem }
  .week [role=tab] { padding: 0.375rem 0; font-size: 0.8125rem }
  .week .sparkline { padding-inline: 0.25rem }
  .tile-date b { display: block }
  .tile-time { font-size: 0.75rem }
}

.figures { display: grid; grid-template-columns: repeat(3, minmax(0, 1fr)); gap: 0.75rem }
.figures > div { padding: 0; border: 0 }
.figures dd { font-size: clamp(1.125rem, 4vw, 1.75rem) }

.own-shower { display: flex; flex-wrap: wrap; align-items: center; justify-content: space-between; gap: 0.375rem 1rem }
.way-out { display: grid; grid-template-columns: repeat(2, minmax(0, 11rem)); gap: 0.375rem 0.5rem }
.way-out p { grid-column: 1 / -1 }
.way-out button { flex-direction: column; gap: 0; height: auto; border-color: var(--primary); line-height: 1.2 }
.way-out b { color: var(--primary-text) }
.own-morning p { margin: 0 }
.own-morning button { min-height: 2.75rem }

/* On a phone, what's above the reader's own morning makes room for it. */
@media (max-width: 40rem) {
  main:has(.own-morning) { gap: 0; padding-top: 0.5rem }
  main:has(.own-morning) :is(.sparkline, .tile-time) { display: none }
  main:has(.own-morning) :is([role=tabpanel], [role=tabpanel] > header, .own-morning) { gap: 0.5rem }
  main:has(.own-morning) .week { row-gap: 0 }
  main:has(.own-morning) [role=tabpanel] { margin-top: 0; padding-top: 0 }
  main:has(.own-morning) h1 { font-size: 1.25rem }
  main:has(.own-morning) [role=tabpanel] > header p { display: -webkit-box; overflow: hidden; -webkit-box-orient: vertical; -webkit-line-clamp: 1 }
  .own-morning { padding: 0.625rem }
  .own-morning .verdict { padding: 0.5rem }
}

.list small { white-space: normal }
.lineup .over p { color: var(--muted-foreground) }

.planner { display: grid; gap: 1rem; align-items: start; grid-template-columns: minmax(0, 1fr); max-width: none }
@media (min-width: 56rem) {
  .planner { grid-template-columns: 22rem minmax(0, 1fr); grid-template-rows: auto 1fr }
  .planner .request { grid-row: span 2 }
}

/* On a phone the verdict stays in view, just above the navigation, while the fields are changed. */
@media (max-width: 40rem) and (min-height: 36rem) {
  .planner .decision { --gap: 0.5rem; position: sticky; bottom: 4rem; z-index: 2; padding: 0.625rem; box-shadow: 0 0 1rem #0003 }
  .planner .verdict { max-height: 6.5rem; overflow-y: auto }
}
.planner .form-error { grid-column: -2 / -1 }
.planner .segmented { display: grid; grid-template-columns: 1fr 1fr; width: 100% }
.planner [role=tablist] { overflow-x: auto }
.stepper { display: flex; align-items: end; gap: 0.375rem }
.stepper label { flex: 1 }
.stepper input { width: 100% }

.cold-text { color: var(--cold) }
.badge.cold { background: color-mix(in srgb, var(--cold) 12%, transparent); color: var(--cold) }
.verdict {
  --tone: var(--cold);
  display: flex;
  gap: 0.625rem;
  padding: 0.75rem 0.875rem;
  border-radius: var(--radius);
  background: color-mix(in srgb, var(--tone) 12%, transparent);
}
.verdict.good { --tone: light-dark(#15803d, #4ade80) }
.verdict > svg { flex: none; width: 1.25rem; height: 1.25rem; color: var(--tone) }
.verdict .stack, .problems { --gap: 0.25rem }
.problems { display: grid; gap: var(--gap); margin: 0; padding: 0; list-style: none }

.offer { --gap: 0.625rem; padding: 0.875rem; border-radius: var(--radius); background: color-mix(in srgb, var(--hot) 9%, transparent) }
.offer input { width: 100% }
.offer .row { flex-wrap: nowrap }
.offer .row > div { display: grid; flex: 1 }
.offer p { margin: 0; line-height: 1.3 }
.offer button { flex: none; width: 5.75rem; min-height: 2.75rem; padding-inline: 0; background: var(--card); border: 1px solid var(--input) }

/* On most phones each field sits beside its label, which leaves room for both offers above the verdict. */
@media (min-width: 22.5rem) and (max-width: 40rem) {
  .planner .request { --gap: 0.75rem }
  .planner .request label { display: flex; flex-direction: row; align-items: center; column-gap: 0.75rem; line-height: 1.2 }
  .planner .request input { flex: 1 0 3.5rem; width: 3.5rem }
  .planner .request input[type=time] { flex-basis: 7.5rem }
  .offer { padding: 0.625rem }
}

.plans li { align-items: center; min-height: 3rem; gap: 0.25rem 0.5rem }
.plans .when { flex: none; width: 5.75rem }
.plans li > div { min-width: min-content; overflow-wrap: normal }
.plans .ghost { color: var(--primary-text) }

/* On a phone there's no room for a time between its day and its buttons, so it goes under the day. */
@media (max-width: 28rem) {
  .plans li { display: grid; grid-template-columns: 1fr; grid-auto-flow: column; gap: 0 }
  .plans li > div { grid-area: 2 / 1 }
  .plans .ghost { grid-row: span 2 }
}

.pair { display: grid; grid-template-columns: repeat(auto-fit, minmax(9rem, 1fr)); gap: 1rem }
.roommates li { align-items: center; gap: 0.75rem }
