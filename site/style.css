@import "stet/look";

/* The colors are those of red clay and paper. */
@palette { color: #a8432a; gray: warm }

:root {
  /* These fonts place stacked accents well, and have the phonetic letters. */
  --font-written: "Charis SIL", "Gentium Plus", "Noto Serif", Cambria, "Times New Roman", serif;
  --font-heading: var(--font-written);
  --font-size: 1rem;
  --radius: 0.625rem;
  --tile: color-mix(in oklab, #d9a441 14%, var(--card));
}

h1 { font-size: 2.125rem }
h2 { font-size: 1.375rem }
h1, h2, h3 { overflow-wrap: anywhere }
.columns { align-items: start }

/* This is for anything in the community's language. A ligature would hide where letters divide. */
.written { font-family: var(--font-written); font-variant-ligatures: none; unicode-bidi: isolate }

.logo {
  display: grid;
  flex: none;
  place-content: center;
  width: 2rem;
  height: 2rem;
  padding-bottom: 0.4rem;
  border-radius: 0.5rem;
  background: var(--primary);
  color: var(--primary-foreground);
  font: 1.5rem/1 var(--font-written);
}

.account-link { display: flex; gap: 0.5rem; align-items: center; color: inherit; text-decoration: none }

.sign-in { width: 100%; max-width: 24rem; margin-inline: auto }
.signed-out { visibility: hidden }
.sign-in-again { width: 26rem; border: 0; background: none; box-shadow: none }
.sign-in-again[open] { display: grid; gap: 1rem }
.sign-in-again > .row { order: -1 }
.sign-in-again::backdrop { background: var(--background) }
fieldset[name=code] { display: contents }
