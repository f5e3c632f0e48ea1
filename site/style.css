@import "stet/look";

/* The colors are those of a record office: oxblood bindings on cream paper. */
@palette { color: #8a2f2b; gray: warm }

:root {
  --font-size: 16px;
  --font-heading: "Iowan Old Style", "Palatino Linotype", Palatino, Georgia, "Liberation Serif", serif;
  --spacing: 4.5px;
  --radius: 6px;
  --background: light-dark(#fbf8f1, #191613);
  --sidebar: light-dark(#f5efe2, #13110e);
}

h1, h2, h3 { overflow-wrap: anywhere; letter-spacing: 0 }
h1 { font-size: 2.1rem }
h2 { font: 700 1.4rem/1.25 var(--font-heading) }
.brand { font: 700 1.2rem var(--font-heading); color: var(--primary-text) }
.shell > header { background: var(--sidebar) }
.shell > header .avatar { width: 1.75rem; height: 1.75rem; font-size: .7rem }
.eyebrow { display: flex; align-items: center; gap: .5rem; color: var(--primary-text); font-weight: 600 }

/* Forms */
.tight { --gap: .35rem }
.paper-form { width: 100%; max-width: 44rem }
textarea { min-height: 7rem }
.field-pair { display: grid; grid-template-columns: 1fr 1fr; gap: 1rem; align-items: start }
.choices { display: flex; flex-flow: row wrap; gap: .5rem }
.choices label { display: flex; align-items: center; gap: .5rem; padding: .55rem .8rem; border: 1px solid var(--border); border-radius: var(--radius); cursor: pointer }
.choices label:has(:checked) { border-color: var(--ring); background: var(--selected) }
.choices input { margin: 0 }

/* An asker's list */
.cards { display: grid; grid-template-columns: repeat(auto-fill, minmax(min(20rem, 100%), 1fr)); gap: 1rem; padding: 0; list-style: none }
.cards > li { position: relative; display: flex; flex-direction: column; align-items: start; gap: .5rem; margin: 0 }
.cards h2 { display: flex; align-items: center; gap: .5rem }
.cards h2 svg { flex: none; color: var(--primary-text) }
.excerpt { display: -webkit-box; -webkit-box-orient: vertical; -webkit-line-clamp: 2; overflow: hidden; overflow-wrap: anywhere }

/* Signing in */
.sign-in { width: 100%; max-width: 24rem; margin-inline: auto }
.signed-out { visibility: hidden }
.sign-in-again { width: 26rem; border: 0; background: none; box-shadow: none }
.sign-in-again[open] { display: grid; gap: 1rem }
.sign-in-again > .row { order: -1 }
.sign-in-again::backdrop { background: var(--background) }
fieldset[name=code] { display: contents }
