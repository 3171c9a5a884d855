@import "stet/look";

/* The build works out the page's colors from this one. */
@palette { color: #c2410c; gray: warm }

.sign-in { width: 100%; max-width: 24rem; margin-inline: auto }
.signed-out { visibility: hidden }
.sign-in-again { width: 26rem; border: 0; background: none; box-shadow: none }
.sign-in-again[open] { display: grid; gap: 1rem }
.sign-in-again > .row { order: -1 }
.sign-in-again::backdrop { background: var(--background) }
fieldset[name=code] { display: contents }

.welcome {
  display: grid;
  grid-template-columns: repeat(auto-fit, minmax(min(100%, 20rem), 1fr));
  align-content: center;
  align-items: center;
  gap: 2.5rem;
  max-width: 60rem;
  min-height: 100dvh;
  margin-inline: auto;
  padding: 1.5rem;
}
.welcome h1 { font-size: clamp(2rem, 5vw, 3.25rem); line-height: 1.05 }
.welcome h1 + p { color: var(--muted-foreground); font-size: 1.125rem }

.brand { display: flex; align-items: center; gap: 0.5rem; color: inherit; font-weight: 650; text-decoration: none }
.brand svg { color: var(--primary-text) }

.set-up { width: 100%; max-width: 32rem; margin-inline: auto }
.emblem { width: 2.5rem; height: 2.5rem; color: var(--primary-text) }

.panels { display: grid; gap: 1rem; align-items: start; grid-template-columns: minmax(0, 1fr) }
@media (min-width: 56rem) {
  .panels { grid-template-columns: minmax(0, 3fr) minmax(0, 2fr) }
}
