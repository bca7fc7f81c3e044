@import "stet/look";

/* The colors are those of red clay and paper. */
@palette { color: #a8432a; gray: warm }

:root {
  /* These fonts place stacked accents well, and have the phonetic letters. */
  --font-written: "Charis SIL", "Gentium Plus", "Noto Serif", Cambria, "DejaVu Serif", "Times New Roman", serif;
  --font-heading: Georgia, "Times New Roman", serif;
  --font-size: 1rem;
  --radius: 0.625rem;
  --tile: color-mix(in oklab, #d9a441 14%, var(--card));
}

h1 { font-size: 2.125rem }
h2 { font-size: 1.375rem }
h1, h2, h3 { overflow-wrap: anywhere }
.columns { align-items: start }
.stats { grid-template-columns: repeat(3, 1fr); gap: 0.875rem }
.stats > div { align-content: space-between; padding: 0.75rem clamp(0.6rem, 2vw, 1.25rem); border: 0; border-radius: var(--radius); background: var(--tile) }
.stats dd { font-size: clamp(1.25rem, 5vw, 2.125rem) }
.alert { max-width: none }
.note { white-space: pre-line; overflow-wrap: anywhere }
progress { width: 100% }

.back { display: inline-flex; gap: 0.4rem; align-items: center; text-decoration: none }

/* This has a main column, and an aside that goes under it on a phone. */
.beside { display: grid; grid-template-columns: minmax(0, 1fr); gap: 2rem; align-items: start }

@media (min-width: 60rem) {
  .beside { grid-template-columns: minmax(0, 1fr) 25rem }
}

.cards {
  display: grid;
  grid-template-columns: repeat(auto-fill, minmax(min(var(--card-width, 20rem), 100%), 1fr));
  gap: 0.875rem;
  padding: 0;
  list-style: none;
}

/* This link covers its whole card. */
.card-link { color: inherit; text-decoration: none }
.card-link::after { content: ""; position: absolute; inset: 0 }
.card:has(.card-link) { position: relative }
.card:has(.card-link):hover { border-color: var(--primary) }

/* This is for anything in the community's language. A ligature would hide where letters divide. */
.written { font-family: var(--font-written); font-variant-ligatures: none; unicode-bidi: isolate }

/* A sound is always in a round, cool chip, and letters are in a square, warm one. */
.sound {
  display: inline-block;
  min-width: 1.9em;
  padding: 0.15em 0.5em;
  border-radius: 1em;
  background: light-dark(#e0edf0, #1d353c);
  color: light-dark(#174d5b, #b5dde8);
  font-family: var(--font-sans);
  font-weight: 400;
  line-height: 1.6;
  text-align: center;
  white-space: nowrap;
}

.tile {
  display: inline-block;
  min-width: 2.25rem;
  padding: 0 0.5rem;
  border-radius: 0.3rem;
  background: var(--tile);
  color: var(--foreground);
  font-size: 1.1875rem;
  font-weight: 400;
  line-height: 2.125rem;
  text-align: center;
  vertical-align: middle;
  white-space: pre;
}

.tile.unwritten { padding-inline: 0.3rem; color: var(--muted-foreground); font-size: 0.75rem; font-style: italic }
.count-row { display: inline-flex; flex-wrap: wrap; gap: 0.3rem 0.75rem; align-items: center; font-size: 0.875rem; white-space: nowrap }
.with-forms { display: inline-flex; flex-wrap: wrap; column-gap: 0.3rem; align-items: center }
button.forms { min-height: 2rem; font-size: 0.8125rem }
.form-list { display: grid; gap: 0.4rem; margin-top: 0.6rem; padding: 0; list-style: none }
.form-list li { display: flex; gap: 0.6rem; align-items: center; margin: 0; white-space: nowrap }
.form-list .tile { max-width: 45%; overflow-wrap: anywhere; white-space: pre-wrap }
.code-points { flex: 1; font-family: var(--font-mono); font-size: 0.8125rem; white-space: normal }

.letter-box {
  --size: var(--box-size, 3rem);
  width: var(--box-width, var(--size));
  height: var(--size);
  padding: 0;
  background: var(--tile);
  font-size: calc(var(--size) * 0.42);
  text-align: center;
}

.sound-row { display: inline-flex; flex-wrap: wrap; gap: 0.2rem }
.sounds-preview { min-height: 2rem }

.logo {
  display: grid;
  flex: none;
  place-content: center;
  width: 2rem;
  height: 2rem;
  padding-bottom: 0.25rem;
  border-radius: 0.5rem;
  background: var(--primary);
  color: var(--primary-foreground);
  font: 1.3rem/1 var(--font-written);
}

.account-link { display: flex; gap: 0.5rem; align-items: center; color: inherit; text-decoration: none }

.sign-in { width: 100%; max-width: 24rem; margin-inline: auto }
.signed-out { visibility: hidden }
.sign-in-again { width: 26rem; border: 0; background: none; box-shadow: none }
.sign-in-again[open] { display: grid; gap: 1rem }
.sign-in-again > .row { order: -1 }
.sign-in-again::backdrop { background: var(--background) }
fieldset[name=code] { display: contents }
