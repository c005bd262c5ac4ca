@import "stet/look";

@palette { color: #1d6a96; gray: neutral }

:root {
  --font-size: 14px;
  --font-heading: "Iowan Old Style", "Palatino Linotype", Palatino, Georgia, "Liberation Serif", serif;
  --paper: light-dark(#f6f2e9, #12181e);
  --panel: light-dark(#fffdf8, #1a222a);
  --ink: light-dark(#15303f, #e6eef3);
  --line: light-dark(#e2dbcb, #2f3b46);
  --background: var(--panel);
  --popover: var(--panel);
  --secondary: light-dark(#efeadf, #26303a);
  --silent: light-dark(#a8480f, #f3a866);
}

[data-shade="dry"] { --shade: light-dark(#ecd9ac, #57492c) }
[data-shade="drizzle"] { --shade: light-dark(#e3ebd2, #2b3a36) }
[data-shade="light"] { --shade: light-dark(#bfe0d2, #24504f) }
[data-shade="steady"] { --shade: light-dark(#8ccad0, #226574) }
[data-shade="wet"] { --shade: light-dark(#58a7cc, #2a7fab) }
[data-shade="heavy"] { --shade: light-dark(#3577b8, #569ddd) }
[data-shade="flood"] { --shade: light-dark(#343f8f, #a3b4fa) }

[data-category] { --on-tone: #14232b }
[data-category="no_rain"] { --tone: #cfc8ba }
[data-category="large_deficient"] { --tone: #b4472b; --on-tone: white }
[data-category="deficient"] { --tone: #edb458 }
[data-category="normal"] { --tone: #93c98f }
[data-category="excess"] { --tone: #74bbe4 }
[data-category="large_excess"] { --tone: #3a54ad; --on-tone: white }

:root, body { background: var(--paper); color: var(--ink) }

.masthead {
  display: flex;
  flex-wrap: wrap;
  align-items: center;
  justify-content: space-between;
  gap: 0.5rem 1.5rem;
  padding: 0.75rem max(clamp(0.5rem, 2vw, 1.25rem), 50vw - 46rem);
  color: #eef5f8;
  background: repeating-linear-gradient(105deg, transparent 0 17px, #ffffff0d 17px 18px),
    linear-gradient(100deg, #12303f, #1c4c66);
}
.masthead h1 { display: flex; align-items: center; gap: 0.5rem; font-size: 1.5rem; color: inherit }
.masthead p { margin: 0; color: #bcd3de }

main {
  display: grid;
  grid-template:
    "verdict" "ground" "readings" "silent" "standing" "season" "comparison" / minmax(0, 1fr);
  align-items: start;
  gap: 1rem;
  max-width: 94.5rem;
  margin: 0 auto;
  padding: 1rem clamp(0.5rem, 2vw, 1.25rem);
}
.ground { grid-area: ground; display: grid; grid-template-columns: minmax(0, 1fr); gap: 1rem }
.readings { grid-area: readings }
.verdict { grid-area: verdict }
.silent-gauges { grid-area: silent }
.standing { grid-area: standing }
.season { grid-area: season; display: flex; flex-wrap: wrap; align-items: start; gap: 1rem }
.season-gauges { flex: 1 1 26rem }
.season-days { flex: 100 1 24rem }
.comparison { grid-area: comparison }

@media (width >= 47rem) {
  main {
    grid-template:
      "verdict ground" auto
      "readings ground" auto
      "readings standing" auto
      "readings silent" 1fr
      "season season" auto
      "comparison comparison" / 23rem minmax(0, 1fr);
  }
}

@media (width >= 76rem) {
  main {
    grid-template:
      "readings ground verdict" auto
      "readings ground standing" auto
      "readings ground silent" 1fr
      "season season season" auto
      "comparison comparison comparison" / 23rem minmax(0, 1fr) 22.5rem;
  }
  .ground { position: sticky; top: 0.5rem }
}

.method {
  max-width: 46rem;
  margin: 0 auto;
  padding: 0 1.25rem 2rem;
  color: var(--muted-foreground);
  font-size: 0.8rem;
  text-align: center;
}

@media (prefers-reduced-motion: reduce) { * { transition: none !important } }

.panel {
  display: grid;
  grid-template-columns: minmax(0, 1fr);
  gap: 0.6rem;
  padding: 0.9rem 1rem;
  border: 1px solid var(--line);
  border-radius: 0.7rem;
  background: var(--panel);
}
.panel h2 { margin: 0; font-family: var(--font-heading); font-size: 1.3rem }
.panel p { margin: 0 }
.panel > header p { color: var(--muted-foreground); font-size: 0.8rem }
.problem { color: var(--destructive); font-size: 0.8rem }
.example-notice, .close-call {
  padding-inline-start: 0.6rem;
  border-inline-start: 3px solid var(--silent);
  font-size: 0.8rem;
}
.row-verdict { display: block; white-space: normal; line-height: 1.2 }
.row-verdict[data-category] { padding-inline-start: 0.4rem; border-inline-start: 0.5rem solid var(--tone) }
.row-verdict:not([data-category]) { color: var(--muted-foreground); font-style: italic }
.panel > footer { display: flex; flex-wrap: wrap; gap: 0.5rem }

.toolbar { display: flex; flex-wrap: wrap; gap: 0.35rem }
.toolbar > button { color: inherit; background: #ffffff17; outline-color: white }
.toolbar > button:hover:enabled { background: #ffffff30 }

/* A message may list many days, and its button has to stay in sight. */
.toast[data-kind="warning"] { align-items: start; max-height: 40dvh; overflow-y: auto }

/* The notice that a save has failed would cover the messages. */
.toasts.raised { --toasts-inset: auto 1rem 6rem auto }
