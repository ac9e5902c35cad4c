@import "stet/look";

@palette { color: #0b6580 }

:root {
  --font-size: 15px;
  --radius: 0.7rem;
  --font-heading: "Iowan Old Style", "Palatino Linotype", Palatino, Georgia, serif;

  --sea: #dff0f4;
  --sea-line: #b4d6df;
  --part-line: #3f7f92;
  --sand: #efdfb8;
  --shore: #d3bc85;
  --on-sand: #6b5623;
}

@media screen and (prefers-color-scheme: dark) {
  :root { --sea: #0e2a35; --sea-line: #204654; --part-line: #6aa5b8; --sand: #4d442f; --shore: #756745; --on-sand: #d9c894 }
}

/* A pirogue's painted gunwale. */
body::before {
  content: "";
  display: block;
  height: 6px;
  background: repeating-linear-gradient(
    115deg,
    #12875a 0 28px, #fff 0 32px, #f3bd2e 0 60px, #fff 0 64px,
    #d9402f 0 92px, #fff 0 96px, #0b6580 0 124px, #fff 0 128px
  );
}

.shell { min-height: calc(100dvh - 6px) }

/* A tablet's bar has no room for the name or the icons. */
@media (max-width: 64rem) { .me .wide-only { display: none } }
@media (48rem <= width <= 58rem) { .shell > header nav svg { display: none } }

form:has(.report-fields) { max-width: none }

/* The grid beside whatever goes with it, or above it on a phone. */
.beside-chart { display: grid; gap: 1.5rem 2.5rem; align-items: start }
.beside-chart > * { min-width: 0; margin: 0 }
@media (min-width: 52rem) { .beside-chart { grid-template-columns: minmax(0, 6fr) minmax(0, 5fr) } }

/* A radio button that looks like a button. */
.chip-choice {
  position: relative;
  display: block;
  padding: 0.45rem 0.8rem;
  border: 1px solid var(--border);
  border-radius: var(--radius);
  background: var(--card);
  line-height: 1.25;
  cursor: pointer;
}
.chip-choice input { position: absolute; inset: 0; width: 100%; height: 100%; margin: 0; opacity: 0; cursor: inherit }
.chip-choice small { display: block; color: inherit; font-weight: 400; opacity: 0.8 }
.chip-choice:hover { border-color: var(--primary) }
.chip-choice:has(:checked) { border-color: var(--primary); background: var(--primary); color: var(--primary-foreground) }
.chip-choice:has(:focus-visible) { outline: 2px solid var(--ring); outline-offset: 2px }

.signed-out { visibility: hidden }
.sign-in-again { width: 26rem; border: 0; background: none; box-shadow: none }
.sign-in-again[open] { display: grid; gap: 1rem }
.sign-in-again > .row { order: -1 }
.sign-in-again::backdrop { background: var(--background) }
main .brand { display: flex; align-items: center; gap: 0.5rem; color: inherit; font: 700 1.1rem var(--font-heading); text-decoration: none }
main .brand svg { box-sizing: content-box; padding: 0.35rem; border-radius: var(--radius); background: var(--primary); color: var(--primary-foreground) }
.language { margin-inline-end: 0.5rem; color: var(--muted-foreground); font-size: 0.85rem }
.me { display: flex; align-items: center; gap: 0.5rem; color: inherit; text-decoration: none }

/* From a light catch to a heavy one. */
.shade-0 { background: #fdf3c4; color: #3b2405 }
.shade-1 { background: #fbd978; color: #3b2405 }
.shade-2 { background: #f6a643; color: #301a02 }
.shade-3 { background: #cc4a1c; color: #fff }
.shade-4 { background: #8f1a24; color: #fff }
.swatch { flex: none; width: 0.9rem; height: 0.9rem; border-radius: 0.25rem; box-shadow: inset 0 0 0 1px rgb(90 40 0 / 0.25) }
