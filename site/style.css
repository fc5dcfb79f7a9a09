@import "stet/look";

@palette { color: #1f3a5f; gray: warm }

:root {
  --font-heading: "Iowan Old Style", "Palatino Linotype", Palatino, Charter, Georgia, serif;
  --radius: 6px;
}

h1 { font-size: 2rem; font-weight: 600; overflow-wrap: anywhere }
h2 { font: 600 1.3rem/1.25 var(--font-heading) }
dialog :is(h2, p) { overflow-wrap: anywhere }

/* Each verdict's colors, which whatever has its class can use */
.sound_and_successful { --ink: light-dark(#17613f, #7fd6a8); --tint: light-dark(#e4f3ea, #16301f); --mark: light-dark(#23855a, #3fa876) }
.sound_but_unlucky { --ink: light-dark(#24538c, #9cc3f2); --tint: light-dark(#e6eff9, #172a42); --mark: light-dark(#3b78bf, #5a95da) }
.weak_but_lucky { --ink: light-dark(#7d5200, #f0c469); --tint: light-dark(#fbf0d6, #382a0d); --mark: light-dark(#b97d0b, #cf9a2e) }
.weak_and_failed { --ink: light-dark(#9c2f2b, #f3a6a0); --tint: light-dark(#fbe9e6, #3d1c1a); --mark: light-dark(#c2483f, #dd6c63) }
.badge.verdict { background: var(--tint); color: var(--ink) }

/* Only verdicts are filled with color, so that a status is never taken for one. */
.badge.stage { background: none; box-shadow: inset 0 0 0 1px var(--input); color: var(--muted-foreground) }
.badge.stage.in-progress { color: var(--foreground) }

/* The frame. When the header is short of room, only the person's name gives way. */
.brand, .shell > header > nav { flex-shrink: 0 }
.brand { font-family: var(--font-heading); font-size: 1.1rem }
.account { flex: 0 1 auto; min-width: 0; max-width: 20rem; height: auto; padding-block: 0.25rem; text-align: start; line-height: 1.2 }
.account .who { overflow: hidden; text-overflow: ellipsis; white-space: nowrap }
.account small { display: block; color: var(--muted-foreground); font-weight: 400 }

/* A main column, with a narrower one beside it */
.with-aside { display: grid; grid-template-columns: minmax(0, 1fr) 22rem; gap: 1.25rem; align-items: start }
.with-aside > .stack { --gap: 1.25rem }
.with-aside .card { --gap: 0.85rem }

/* Writing a recommendation */
.proposal { max-width: 52rem }
.proposal > footer { border: 0; padding-top: 0; margin-top: 0 }
.proposal textarea { min-height: 11rem }
.fields { display: grid; grid-template-columns: repeat(3, minmax(0, 1fr)); gap: 1rem }
.title-fields { grid-template-columns: minmax(0, 1fr) 14rem }

/* Reading one */
.byline { display: flex; flex-wrap: wrap; align-items: center; gap: 0.25rem 0.85rem; overflow-wrap: anywhere }
.alert { overflow-wrap: anywhere }
.reasoning { font: 1.1rem/1.6 var(--font-heading); white-space: pre-wrap; overflow-wrap: anywhere }
.facts { display: grid; gap: 0.85rem; margin: 0 }
.facts dt { color: var(--muted-foreground); font-weight: 400; overflow-wrap: anywhere }
.facts dd { margin: 0; font-weight: 500 }
.facts .figure { font: 600 1.6rem/1.25 var(--font-heading); overflow-wrap: anywhere }
.history { overflow-wrap: anywhere; display: grid; gap: 0.3rem; margin: 0; padding-inline: 1.25rem; list-style: none; color: var(--muted-foreground); font-size: 0.9em }

/* Rating it */
.choices { display: grid; grid-template-columns: 1fr 1fr; gap: 0.75rem; margin: 0; padding: 0; border: 0 }
.choices label {
  display: flex; align-items: start; gap: 0.65rem; padding: 0.8rem 0.9rem; cursor: pointer;
  border: 1px solid var(--border); border-radius: var(--radius);
}
.choices label:has(:checked) { border-color: var(--ring); background: var(--selected) }
.choices small { display: block; font-weight: 400 }
.reminder { display: grid; gap: 0.35rem }
.reminder p { margin: 0 }
.raters { display: grid; gap: 0.6rem; margin: 0; padding: 0; list-style: none; overflow-wrap: anywhere }
.raters li { display: grid; grid-template-columns: auto minmax(0, 1fr) auto; gap: 0.15rem 0.65rem; align-items: center }
.note { white-space: pre-wrap; overflow-wrap: anywhere }
.raters .note { grid-column: 2 / -1; color: var(--muted-foreground) }

/* Its result */
.actual .input { max-width: 16rem }
.verdict-card { border-color: transparent; background: var(--tint) }
.verdict-card h2 { display: flex; align-items: center; gap: 0.5rem; color: var(--ink); font-size: 1.6rem }
.verdict-card h2 svg { width: 1.5rem; height: 1.5rem }
.verdict-card .facts { grid-template-columns: repeat(auto-fit, minmax(11rem, 1fr)); align-items: start }
.verdict-card .facts dd + dd { font-weight: 400 }

/* Lists of recommendations */
.entries li { align-items: center }
.entries li > div { min-width: 0; overflow-wrap: anywhere }
.entries li > div > a { color: inherit; font-weight: 600; text-decoration: none }
.entries li > div > a:hover { text-decoration: underline }
.entries small { white-space: normal }
.entries li p { margin-top: 0.35rem }
h2 .badge { font-family: var(--font-sans); vertical-align: middle }

/* The journal. A search's progress goes in the gap above the table, so that the rows don't jump. */
.searching { position: absolute; margin: 0; translate: 0 -100%; font-size: 0.85em; line-height: 1rem }
tbody :has(> div > .passage) { padding-block: 0.5rem }
.passage { max-width: 30rem; margin: 0.15rem 0 0; color: var(--muted-foreground); font-size: 0.9em; font-weight: 400; overflow-wrap: anywhere }
.passage .source { margin-inline-end: 0.25rem; font-weight: 600 }
.passage mark { font-weight: 600 }
.measure { display: block; max-width: 14rem; color: var(--muted-foreground); white-space: normal; overflow-wrap: anywhere }
.target { display: inline-block }
.only-adviser span { max-width: 16rem; overflow: hidden; text-overflow: ellipsis }

/* A desk with nothing on it yet */
.steps { display: grid; grid-template-columns: repeat(auto-fit, minmax(14rem, 1fr)); gap: 1.25rem; padding: 0; list-style: none }
.steps li { display: grid; gap: 0.5rem; align-content: start; margin: 0 }
.steps li > * { margin: 0 }
.steps + p { margin-top: 1.25rem }
.steps svg { width: 1.5rem; height: 1.5rem; color: var(--primary-text) }
.steps p { color: var(--muted-foreground) }

/* Patterns */
.pattern { display: grid; grid-template-columns: repeat(2, minmax(0, 1fr)); gap: 1.25rem }
.pattern + .card, .pattern + .card + .card { margin-top: 1.25rem }
.pattern > .stack { align-content: space-between; justify-content: space-between }
.marks { display: inline-flex; gap: 3px; vertical-align: middle }
.reading { font: 1.25rem/1.45 var(--font-heading) }
.rates { display: grid; grid-template-columns: 1fr 1fr; gap: 1rem; margin: 0 }
.rates > div { padding-top: 0.6rem; border-top: 1px solid var(--border) }
.rates dt { color: var(--muted-foreground); font-weight: 400 }
.rates dd { margin: 0 }
.rates strong { font: 600 1.75rem/1.2 var(--font-heading) }

/* Signing in */
.welcome { display: grid; grid-template-columns: 1fr 1fr; align-items: center; min-height: 100dvh }
.welcome > section {
  display: grid; gap: 1.25rem; align-content: center; align-self: stretch;
  padding: clamp(1.5rem, 6vw, 6rem); background: #16293f; color: #f6f1e7;
}
.welcome > section > * { margin: 0 }
.welcome > section > svg { width: 3rem; height: 3rem; color: #d9b26a }
.welcome h1 { font-size: clamp(2rem, 4.2vw, 3.5rem); line-height: 1.1; max-width: 12ch }
.welcome h1 em { color: #d9b26a; font-weight: 400 }
.welcome > section p { max-width: 32ch; font-size: 1.15rem }
.sign-in { width: min(100% - 2rem, 24rem); margin: 1.5rem auto }
.signed-out { visibility: hidden }
.sign-in-again { width: 28rem; border: 0; background: none; box-shadow: none }
.sign-in-again[open] { display: grid }
.sign-in-again > .row { order: -1 }
.sign-in-again::backdrop { background: var(--background) }
.password, .morning-mail { max-width: 26rem }

@media (max-width: 60rem) {
  .account .who { display: none }
  .with-aside, .pattern { grid-template-columns: minmax(0, 1fr) }

  /* In one column, the target has to come before the form that rates the reasoning. */
  .with-aside > .stack:not(.card) { display: contents }
  .with-aside .rating-form { order: 1 }
  .with-aside .ratings, .with-aside .history { order: 2 }
}

@media (max-width: 48rem) {
  .fields, .title-fields, .choices { grid-template-columns: minmax(0, 1fr) }
  h1 { font-size: 1.6rem }
  .welcome { grid-template-columns: 1fr; align-content: start }
}
