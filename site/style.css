@import "stet/look";

/* The colors are those of a record office: oxblood bindings on cream paper. */
@palette { color: #8a2f2b; gray: warm }

:root {
  --font-size: 16px;
  --font-heading: "Iowan Old Style", "Palatino Linotype", Palatino, Georgia, "Liberation Serif", serif;
  --spacing: 4.5px;
  --radius: 6px;
  --background: light-dark(#fbf8f1, #191613);
  --sidebar: light-dark(#f5efe2, #13110e);
  --secondary: light-dark(#f1eadc, #2e2924);
  --accent: light-dark(#efe7d6, #332d27);
}

h1, h2, h3 { overflow-wrap: anywhere; letter-spacing: 0 }
h1 { font-size: 2.1rem }
h2 { font: 700 1.4rem/1.25 var(--font-heading) }
.brand { font: 700 1.2rem var(--font-heading); color: var(--primary-text) }
.shell > header a .wide-only { max-width: 9rem; overflow: hidden; text-overflow: ellipsis }
.shell > header { background: var(--sidebar) }
.shell > header .avatar { width: 1.75rem; height: 1.75rem; font-size: .7rem }
:is(.letter, .entries, .cards, dialog form) :is(p, h2) { margin: 0 }
.eyebrow { display: flex; align-items: center; gap: .5rem; color: var(--primary-text); font-weight: 600 }
.error-page { max-width: 36rem; margin: 3rem auto; padding-inline: 1rem }

/* Forms */
.tight { --gap: .35rem }
#source, #part-of { width: 100% }
.source-choices [role=option] { max-width: min(33.5rem, 100vw - 2rem); padding-block: .35rem; white-space: normal; overflow-wrap: anywhere }
.paper-form { width: 100%; max-width: 44rem }
dialog:has(textarea) { width: 38rem }
.with-aside { display: grid; grid-template-columns: minmax(0, 2fr) minmax(0, 1fr); gap: 2.5rem; align-items: start }
textarea { min-height: 7rem }
.field-pair { display: grid; grid-template-columns: 1fr 1fr; gap: 1rem; align-items: start }
.choices { display: flex; flex-flow: row wrap; gap: .5rem }
.choices label { display: flex; align-items: center; gap: .5rem; padding: .55rem .8rem; border: 1px solid var(--border); border-radius: var(--radius); cursor: pointer }
.choices label:has(:checked) { border-color: var(--ring); background: var(--selected) }
.choices input { margin: 0 }

/* An asker's list */
.cards { display: grid; grid-template-columns: repeat(auto-fill, minmax(min(20rem, 100%), 1fr)); gap: 1rem; padding: 0; list-style: none }
.cards > li { position: relative; display: flex; flex-direction: column; align-items: start; gap: .5rem; margin: 0 }
.cards h2 { display: flex; align-items: center; gap: .5rem }
.cards h2 svg { flex: none; color: var(--primary-text) }
.cards h2 a { color: inherit; text-decoration: none }
.cards h2 a::after { content: ""; position: absolute; inset: 0 }
.cards > li:hover { border-color: var(--ring) }
.cards .row { width: 100%; margin-top: auto; padding-top: .5rem }
.excerpt { display: -webkit-box; -webkit-box-orient: vertical; -webkit-line-clamp: 2; overflow: hidden; overflow-wrap: anywhere }

/* The desk */
#finds, #unread { display: grid; gap: .35rem; max-width: none; margin-block: 0 1rem; overflow-wrap: anywhere }
:is(#finds, #unread) ul { max-height: 12rem; margin: 0; overflow-y: auto }
.inquiry-cell { display: grid; gap: .15rem; padding-block: .45rem }
.inquiry-cell svg { color: var(--primary-text) }

/* One inquiry */
.dossier { display: grid; grid-template-columns: minmax(0, 5fr) minmax(0, 7fr); gap: 2.5rem; align-items: start }
.next-step { max-width: none; margin-block: 0 1.75rem; padding: .8rem 1.25rem; border-block: 3px double var(--border); background: var(--sidebar) }
#flag { display: flex; flex-wrap: wrap; align-items: center; justify-content: space-between; gap: .5rem 1rem; max-width: none; margin-block: 0 1.75rem }
.loose { --gap: 2rem }
.letter { display: grid; gap: .5rem; padding: 1.1rem 1.25rem; border: 1px solid var(--border); border-radius: var(--radius); background: var(--card) }
.letter small { margin: 0 }
.letter p { font: 1.15rem/1.5 var(--font-heading); white-space: pre-wrap; overflow-wrap: anywhere }
.letter.answer { border-inline-start: 4px solid var(--success-mark) }
.letter.report { border-inline-start: 4px solid var(--warning-mark) }
.new-messages > div { max-height: 40dvh; overflow-y: auto }
.milestone { display: flex; gap: .6rem; padding-inline: 1.25rem; color: var(--muted-foreground); overflow-wrap: anywhere }
.milestone svg { flex: none; height: 1lh; color: var(--primary-text) }

/* One source */
.facts { display: grid; grid-template-columns: auto minmax(0, 1fr); gap: .6rem 1.5rem; overflow-wrap: anywhere }
.facts dt { color: var(--muted-foreground) }
.facts > * { margin: 0 }

/* The subject index */
.halves { display: grid; grid-template-columns: repeat(2, minmax(0, 1fr)); gap: 2.5rem; align-items: start }
.entry-tree { max-height: 70vh; border: 1px solid var(--border); border-radius: var(--radius); background: var(--card) }
.entry-tree .tree-row { padding-inline-start: calc(.25rem + var(--depth) * 1.5rem); font-size: 1rem }

/* Lists of sources and inquiries */
.entries { padding: 0; list-style: none; border: 1px solid var(--border); border-radius: var(--radius); background: var(--card) }
.entries > li { display: grid; gap: .6rem; margin: 0; padding: 1rem 1.25rem }
.entries > li + li { border-top: 1px solid var(--border) }
.entry-heading { display: grid; flex: 1 1 10rem; justify-items: start; overflow-wrap: anywhere }
.entry-title { font: 700 1.12rem/1.35 var(--font-heading); color: var(--foreground); text-decoration: none; overflow-wrap: anywhere }
a.entry-title:hover { text-decoration: underline }

.private-note { display: flex; gap: .6rem; padding: .6rem .8rem; border-radius: var(--radius); background: var(--warning-soft); white-space: pre-wrap; overflow-wrap: anywhere }
.private-note svg { flex: none; width: 1rem; height: 1lh; color: var(--warning) }
.made-for { display: flex; gap: .6rem; color: var(--warning); font-weight: 600; overflow-wrap: anywhere }
.matched { display: flex; gap: .6rem; color: var(--muted-foreground); overflow-wrap: anywhere }
:is(.made-for, .matched) svg { flex: none; width: 1rem; height: 1lh }

.coverage { display: flex; align-items: center; gap: .5rem; font-variant-numeric: tabular-nums }
.coverage small { color: var(--muted-foreground) }
.coverage strong { min-width: 7rem; font-size: .875rem; text-align: end }
.track { flex: 1; height: .55rem; border-radius: 2px; background: var(--accent); overflow: hidden; print-color-adjust: exact }
.track div { min-width: 2px; height: 100%; background: var(--ring) }

@media (width < 56rem) {
  .dossier, .with-aside, .halves { grid-template-columns: minmax(0, 1fr); gap: 2rem }
}

/* A volunteer's six links have no room for icons in the top bar, and need all of it on a tablet. */
@media (width >= 48rem) {
  .shell > header nav:has(a:nth-of-type(6)) svg { display: none }
}

@media (width < 72rem) {
  .shell > header a .wide-only { display: none }
}

@media (48rem <= width < 66rem) {
  .brand span { display: none }
  .shell > header { padding-inline: 1rem; font-size: .9rem }
  main :is(th, td) { font-size: .875rem }
  main :is(th, td):not(:first-child, :last-child) { padding-inline: .5rem }
}

@media (width < 30rem) {
  h1 { font-size: 1.75rem }
  main > header > .row { flex: 1 1 100% }
  main > header > .row > * { flex: 1 1 auto }
  .byline small { flex-basis: 100% }
}

/* Signing in */
.sign-in { width: 100%; max-width: 24rem; margin-inline: auto }
.signed-out { visibility: hidden }
.sign-in-again { width: 26rem; border: 0; background: none; box-shadow: none }
.sign-in-again[open] { display: grid; gap: 1rem }
.sign-in-again > .row { order: -1 }
.sign-in-again::backdrop { background: var(--background) }
fieldset[name=code] { display: contents }
