@import "stet/look";

/* Red, amber and green are kept for verdicts, so the app's own color is the blue of a dark cinema. */
@palette { color: #3d3a8c; gray: warm }

:root { --font-heading: "Iowan Old Style", "Palatino Linotype", Palatino, Georgia, serif }

.account { display: flex; align-items: center; gap: 0.5rem; color: inherit; text-decoration: none }
.form-dialog { width: min(38rem, 100vw - 2rem) }
.form-dialog > h2 { margin-block-end: 1rem }
.field-pair { display: grid; grid-template-columns: repeat(auto-fit, minmax(9rem, 1fr)); gap: 1rem; align-items: start }
.eyebrow { font-size: 0.8rem; font-weight: 600; letter-spacing: 0.04em; color: var(--primary-text) }
.eyebrow a { display: inline-flex; align-items: center; gap: 0.25rem; text-decoration: none }
.typed { white-space: pre-line; overflow-wrap: anywhere }
.two-lines { display: grid }
.pairs { display: grid; grid-template-columns: auto minmax(0, 1fr); gap: 0.375rem 1.5rem; align-items: baseline }
.pairs > * { margin: 0 }
.screenings .badge { max-width: 8.25rem; height: auto; white-space: normal }
.short-form { max-width: 32rem }

.sign-in { width: 100%; max-width: 24rem; margin-inline: auto }
.signed-out { visibility: hidden }
.sign-in-again { width: 26rem; border: 0; background: none; box-shadow: none }
.sign-in-again[open] { display: grid; gap: 1rem }
.sign-in-again > .row { order: -1 }
.sign-in-again::backdrop { background: var(--background) }
fieldset[name=code] { display: contents }

/* The visitor's screen */
.welcome { display: grid; grid-template-columns: repeat(auto-fit, minmax(min(26rem, 100%), 1fr)); min-height: 100dvh }
.welcome .sign-in { width: calc(100% - 2rem); margin: 2rem auto; align-self: center }
.pitch { display: grid; align-content: center; gap: 1rem; padding: clamp(1.5rem, 7vw, 6rem); color: #f4f2ff; background: radial-gradient(120% 90% at 0 0, #4b47a8, #17152e 70%) }
.pitch > * { margin: 0 }
.pitch > svg { width: 3rem; height: 3rem; color: #f5c96b }
.pitch h1 { font-size: clamp(2rem, 4vw, 3.25rem); line-height: 1.1 }
.pitch p { font-size: 1.25rem }
.pitch ol { display: grid; gap: 0.5rem; padding-inline-start: 1.25rem; font-size: 1rem }
.pitch li::marker { color: #f5c96b; font-weight: 700 }

/* A student's film, as a clapperboard */
.card.film-card { display: grid; grid-template-columns: repeat(auto-fit, minmax(min(22rem, 100%), 1fr)); padding: 0; overflow: hidden }
.film-card > * { margin: 0; padding: 1.5rem }
.film-card h2 { font: 600 1.75rem/1.15 var(--font-heading); overflow-wrap: anywhere }
.film-card h2 a { color: inherit; text-decoration: none }
.slate { --gap: 0.75rem; align-content: start; color: #f4f2ff; background: #24222e }
.slate .button:not(.primary) { background: #3c394c }
.slate::before { content: ""; height: 1.25rem; margin: -1.5rem -1.5rem 0.5rem; background: repeating-linear-gradient(115deg, #f4f2ff 0 1.75rem, #24222e 1.75rem 3.5rem); border-block: 2px solid #111 }

/* Borrowed items */
.item { display: grid; gap: 0.75rem }
.item > *, .item-heading :is(h3, p), .permission > *, .note > * { margin-block: 0 }
.item-heading { display: grid; grid-template-columns: auto minmax(0, 1fr) auto; gap: 0.75rem; align-items: start }
.item-heading h3 { font-size: 1rem; overflow-wrap: anywhere }
.item-heading p { font-size: 0.875rem }
.item-heading > .row { --gap: 0.25rem; justify-content: end }
.medium { display: grid; place-items: center; width: 2.25rem; height: 2.25rem; border-radius: var(--radius); background: var(--muted); color: var(--primary-text) }

/* Permissions */
.permission { display: grid; gap: 0.25rem; max-width: none; padding-block-start: 0.75rem; border-block-start: 1px solid var(--border); font-size: 0.875rem }
.permission h4 { font: inherit; font-weight: 600; overflow-wrap: anywhere }
.permission > .row { --gap: 0.25rem; flex-wrap: nowrap; align-items: baseline }
.permission > .row > button { flex: none }
.facts { display: flex; flex-wrap: wrap; gap: 0.25rem 1.25rem; margin: 0; padding: 0; list-style: none }
.facts li { display: flex; gap: 0.4rem; margin: 0 }
.facts svg { flex: none; margin-block-start: 0.15em; color: var(--muted-foreground) }
.conditions { color: var(--muted-foreground) }
.choices { display: grid; grid-template-columns: repeat(auto-fit, minmax(9rem, 1fr)); gap: 0.5rem }
.labeled { display: grid; gap: 0.375rem }
#territory { width: 100% }
form > hr { margin: 0 }

@media (width > 40rem) {
  .item > :is(.permission, .remedy) { margin-inline-start: 3rem }
}

@media (width <= 40rem) {
  .item-heading > .row:has(.record) { grid-column: 2 / -1; justify-content: start }
}

/* A main column with a narrower one beside it */
.with-aside { display: grid; grid-template-columns: minmax(0, 1fr); gap: 2rem; align-items: start }

@media (width > 56rem) {
  .with-aside { grid-template-columns: minmax(0, 1fr) 22rem }
  .with-aside.aside-first { grid-template-columns: 24rem minmax(0, 1fr) }
}

@media (width <= 56rem) {
  .aside-on-top > aside { display: contents }
  .aside-on-top .standing { order: -1 }
}

/* A screening's findings. The tally is a strip of film with one frame for each item. */
.tally { display: flex; flex-wrap: wrap; align-items: center; justify-content: space-between; gap: 0.5rem 1rem }
.frames { display: flex; flex-wrap: wrap; gap: 3px; padding: 2px 4px; border-block: 3px dotted #fff; outline: 2px solid #24222e; border-radius: 1px; background: #24222e }
.frames:empty { display: none }
.frames span { width: 1.5rem; height: 1rem; border-radius: 2px; background: #4cc38a }
.frames .gap { background: #f2655f }
.item.gap { border-color: color-mix(in oklab, var(--destructive) 45%, var(--border)) }
.item.gap .medium { background: var(--destructive-soft); color: var(--destructive) }
.tally h2 { margin: 0; font-size: 1.25rem }
.standing > button { width: 100% }
.standing blockquote { margin: 0; padding: 0.75rem; border: 0; border-radius: var(--radius); background: var(--muted); color: inherit; font-style: normal }
.mark { display: flex; gap: 0.3rem }
.mark svg { flex: none; margin-block-start: 0.15em; color: var(--success) }
.mark.unmet, .mark.unmet svg { color: var(--destructive); font-weight: 600 }

/* Agreements */
.terms { display: grid; gap: 0.5rem; justify-items: start; align-content: start }
.terms > * { margin-block: 0 }
.terms h4 { font: inherit; font-weight: 600; overflow-wrap: anywhere }
.agreement-choice { margin-block-end: 1rem }
.search-form > button { align-self: end }
.search-form { display: grid; grid-template-columns: minmax(0, 28rem) auto; gap: 0.5rem; align-items: end; justify-content: start }

/* Clearing all that are ready */
.table-tools { justify-content: space-between }

/* A list in a dialog. A compact one leaves room for more above it, and keeps its details to a line. */
.dialog-list { margin-block: 0; max-height: 40vh; overflow-y: auto; overflow-wrap: anywhere }
.dialog-list p { margin: 0 }
.dialog-list:not(.compact) small { white-space: normal }
.dialog-list.compact { max-height: 35vh }

/* Notes look like a legal pad, so that nobody mistakes them for what the student sees. */
.card.notes { background: var(--warning-soft) }
.notes h2 { display: flex; align-items: center; gap: 0.4rem }
.note-controls { display: grid; grid-template-columns: minmax(0, 1fr) auto; gap: 0.5rem }
.note { display: grid; gap: 0.125rem; padding-block-start: 0.75rem; border-block-start: 1px solid var(--border); font-size: 0.875rem }

/* A film's history */
.history { margin: 0; padding: 0; max-width: 44rem; list-style: none }
.history li { position: relative; margin: 0 0 0 0.25rem; padding: 0 0 1rem 1.25rem; border-inline-start: 1px solid var(--border) }
.history p { margin: 0 }
.history li::before { content: ""; position: absolute; inset: 0.45em auto auto -5px; width: 9px; height: 9px; border-radius: 50%; background: var(--primary-text) }

/* The letter of clearance */
.card.letter { --gap: 1.25rem; width: 100%; max-width: 48rem; margin-inline: auto; padding: clamp(1rem, 5vw, 3rem) }
.letter .permission { break-inside: avoid }

@media print {
  .screen-only, .shell > header { display: none }
  .card.letter { padding: 0; border: 0; box-shadow: none }
}
