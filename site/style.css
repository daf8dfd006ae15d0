@import "stet/look";

/* The indigo of a thread-bound book's cover, on warm paper, with a vermilion seal. */
@palette { color: #27477a; gray: warm }

:root {
  --radius: 6px;
  --font-sans: system-ui, "PingFang SC", "Microsoft YaHei", "Noto Sans CJK SC", sans-serif;
  --font-heading: "Iowan Old Style", Georgia, "Songti SC", "Noto Serif CJK SC", serif;
  --seal: #c23a22;
}

/* The frame */
h1 { font-size: 1.875rem }
.brand { display: flex; align-items: center; gap: .6rem; font: 700 1.15rem var(--font-heading); color: inherit; text-decoration: none }
.seal { display: grid; flex: none; place-items: center; width: 1.9rem; height: 1.9rem; border-radius: 4px; background: var(--seal); outline: 1px solid #fffa; outline-offset: -3px }
.seal svg { width: 1.05rem; height: 1.05rem; color: white }
.person { display: flex; align-items: center; gap: .5rem; line-height: 1.2; color: inherit; text-decoration: none }
.person small { display: block; color: var(--muted-foreground) }
.card.stack { --gap: .75rem }
.card.stack > :is(header, ul) { margin-block: 0 }
.card > .list { margin: 0 }
.empty > .row { margin-top: 1rem }
@media (max-width: 72rem) { .who { display: none } }
@media (40rem <= width <= 62rem) { .shell .brand { gap: 0; font-size: 0 } }
/* A chief's seven links only fit in the bar without their icons. */
@media (width >= 40rem) { .shell > header nav:has(> :nth-child(7)) svg { display: none } }
.short-form { max-width: 26rem }

.two-panes { display: grid; grid-template-columns: 22rem minmax(0, 1fr); gap: 1.5rem; align-items: start }
.side-pane { padding: 1rem }
@media (max-width: 56rem) { .two-panes { grid-template-columns: minmax(0, 1fr) } }

/* Labels */
.aside, .trail { font-size: .8125rem; font-weight: 400; color: var(--muted-foreground) }
.aside { display: inline-block }
.code { font: .75rem ui-monospace, monospace }
.named { display: grid; flex: 1; min-width: 0; overflow-wrap: anywhere }
[role=option] .named { padding-block: .3rem }
.named strong { font-weight: 600 }

/* A list whose order matters has a number before each name. */
.ranked { counter-reset: rank; margin: 0 }
ul.ranked .named { margin-block: .35rem }
.ranked .named { position: relative; padding-inline-start: 1.6rem }
.ranked .named::before { counter-increment: rank; content: counter(rank); position: absolute; inset-inline-start: 0; font-weight: 700; color: var(--primary-text) }

/* Forms */
.form-dialog { width: 36rem; text-align: start; white-space: normal }
.form-dialog [role=combobox] { width: 100% }
.label-fields { display: grid; grid-template-columns: 1fr 2.5fr; gap: 1rem }
.pasted { min-height: 10rem; max-height: 45vh; white-space: pre; tab-size: 16 }
.form-dialog:has(.differences) { width: 52rem }
.differences td { white-space: pre-wrap }

/* Subjects */
.subject-tree { max-height: 62vh }
@media (max-width: 56rem) { .subject-tree { max-height: 28vh } }
.subject > header { align-items: start }
.subject hgroup h2 { font-size: 1.5rem }
.move-books p { margin: 0; overflow-wrap: anywhere }

/* Stores */
.cards { display: grid; grid-template-columns: repeat(auto-fill, minmax(min(20rem, 100%), 1fr)); gap: 1rem }
.store-title { display: flex; align-items: center; gap: .75rem }
.store-title > :is(h2, hgroup) { flex: 1; margin: 0 }
main > .store-title > hgroup { flex-basis: 16rem }
.store-summary { display: grid; gap: .75rem }
.store-summary .facts { flex-direction: column; margin: 0 }
.store-title a { color: inherit; text-decoration: none }
.store-title a:hover { text-decoration: underline }
.store-mark { flex: none; justify-content: center; width: 2.4rem; height: 2.4rem; margin: 0; padding: 0; border-radius: var(--radius); font-weight: 700 }
.store-card { position: relative }
.store-card:hover { border-color: var(--primary) }
.store-card h2 a::after { content: ""; position: absolute; inset: 0 }
.facts { display: flex; flex-wrap: wrap; gap: .25rem 1rem; font-size: .875rem; color: var(--muted-foreground) }
.facts > span { display: inline-flex; align-items: center; gap: .35rem }

/* Looking up a book */
.answers[inert] { opacity: .5; transition: opacity .2s .2s }
.places { margin: 0; font-size: .8125rem }
.filings { padding: 0; list-style: none }
.filings .fit { position: absolute; top: .6rem; inset-inline-end: 0 }
.answer .filings .named > span { padding-inline-end: 5.25rem }
.filings li { position: relative; margin: 0; padding-block: .6rem; border-top: 1px solid var(--border) }
.left-out { display: grid; grid-template-columns: auto 1fr; gap: .25rem .75rem; margin: auto 0 0; padding: .6rem .75rem; border-radius: var(--radius); background: var(--muted); font-size: .8125rem }
.left-out :is(dt, dd) { margin: 0 }
.left-out:not(:has(dt)) { display: none }
.how-it-works { padding: 2rem; border: 1px dashed var(--input); border-radius: var(--radius) }
.how-it-works dl { display: grid; grid-template-columns: auto 1fr; gap: 1rem }
.how-it-works dd { margin: 0 }

/* Books */
.book-title, .book-heading h1 { overflow-wrap: anywhere }
.book-heading > hgroup { flex: 1 1 16rem }
.subject-field { --gap: .5rem }
.subject-field > strong { font-size: .875rem; font-weight: 500 }
.batch > .named { flex-basis: 18rem }
.standing { margin: 0; overflow-wrap: anywhere }

/* Mappings */
.resolved { display: flex; flex-wrap: wrap; align-items: center; gap: .25rem .4rem }
.tag { padding: .05rem .5rem; border: 1px solid var(--border); border-radius: 4px; background: var(--muted); font-size: .8125rem }
.tag.borrowed { border: 1px dashed var(--input); background: none }
del.tag { border-color: transparent; background: none; color: var(--muted-foreground) }
.subject-cell a { margin-inline-end: .25rem; color: inherit; text-decoration: none }
.subject-cell a:hover { text-decoration: underline }
.subject-cell.top a { font-weight: 700 }
@media (min-width: 48rem) { tr:has(.subject-cell.top) { --row-background: var(--muted) } }
.listings .named { gap: .25rem }
.listings .fit { justify-content: center; min-width: 5.25rem }

/* Coverage */
:is(.bar, .legend) > .success { --fill: #3f8f6b }
:is(.bar, .legend) > .warning { --fill: #e2b04a }
:is(.bar, .legend) > .danger { --fill: var(--seal) }
.bar { display: flex; height: .5rem; overflow: hidden; border-radius: .25rem; background: var(--muted) }
.bar > span { background: var(--fill) }
.legend { display: flex; flex-wrap: wrap; gap: .25rem .75rem; margin-top: .5rem }
.legend a, .needs-review, .due { position: relative; display: inline-flex; align-items: center; gap: .35rem; font-size: .8125rem }
.legend a { color: inherit; text-decoration: none }
.legend a:hover { text-decoration: underline }
.legend a::before { content: ""; width: .5rem; height: .5rem; border-radius: 50%; background: var(--fill) }
.gaps { column-gap: 3rem }
.gaps footer input { width: 5.5rem }
.gap a { color: inherit; text-decoration: none }

/* History. The look would cut a list's small print to one line. */
.history .named > * { overflow: visible; white-space: normal }
.moved-isbn { white-space: nowrap }

/* Signing in */
.entrance { max-width: 28rem; padding-top: 12vh }
.sign-in { width: 100% }
.signed-out { visibility: hidden }
.sign-in-again { width: 26rem; border: 0; background: none; box-shadow: none }
.sign-in-again[open] { display: grid; gap: 1rem }
.sign-in-again > .row { order: -1 }
.sign-in-again::backdrop { background: var(--background) }
