@import "stet/look";

@palette { color: #3d45b5; gray: warm }

/* Amber always means a hint, and green means points that are banked. */
:root {
  --font-heading: Charter, "Bitstream Charter", "Iowan Old Style", Cambria, "Noto Serif", serif;
  --font-size: 15px;
  --background: light-dark(#fbf9f4, #171614);
  --hint: light-dark(#e9a11b, #e3a635);
  --hint-soft: light-dark(#fff5da, #352a12);
  --hint-edge: light-dark(#ecce85, #6e571f);
  --hint-text: light-dark(#7d4e00, #f5cd79);
  --banked: light-dark(#1b7d4d, #5bc98f);
  --banked-soft: light-dark(#e3f4e9, #15301f);
}

h1 { font-size: 2rem; overflow-wrap: anywhere }
h2 { font: 600 1.35rem var(--font-heading); overflow-wrap: anywhere }
main :where(p, h1, h2, dl) { margin: 0 }
.shell > main { display: grid; grid-template-columns: minmax(0, 1fr); align-content: start; gap: 1.75rem }
.shell > main > * { margin-block: 0 }
.brand { font: 600 1.15rem var(--font-heading) }
.brand svg { color: var(--hint) }

main > a.back { display: flex; align-items: center; gap: .35rem; width: fit-content; margin-bottom: -1.25rem; color: var(--muted-foreground); text-decoration: none }
main > a.back:hover { color: var(--primary-text) }

/* A table's cell with a smaller second line. */
.lines { display: grid }
.lines small { color: var(--muted-foreground); font-weight: 400 }

/* What a teacher has written keeps its line breaks. */
.question, .hint { font-family: var(--font-heading); white-space: pre-wrap; overflow-wrap: anywhere }
.question { font-size: 1.3rem; line-height: 1.55 }
.hint { font-size: 1.1rem; line-height: 1.5 }

/* A ladder is a column of numbered rungs, joined by a rail. */
.ladder { display: grid; gap: .75rem; margin: 0; padding: 0; list-style: none }
.ladder > li { position: relative; display: grid; grid-template-columns: 2rem minmax(0, 1fr); gap: .75rem; margin: 0; outline: 0 }
.ladder > li:not(:last-child)::before { content: ""; position: absolute; inset-block: 2.7rem -1.45rem; inset-inline-start: calc(1rem - 1px); width: 2px; background: var(--border) }
.rung-number { display: grid; place-items: center; width: 2rem; height: 2rem; margin-top: .7rem; border: 2px solid var(--border); border-radius: 50%; color: var(--muted-foreground); font-weight: 600 }
.lit > .rung-number { border-color: var(--hint); background: var(--hint); color: #2d1d00 }
:where(.rung) { padding: .9rem 1rem; border: 1px solid var(--border); border-radius: var(--radius); background: var(--card) }

.sign-in { width: 100%; max-width: 24rem; margin-inline: auto; padding: 1.75rem }
.sign-in :is(input, button) { width: 100%; min-height: 2.4rem }
.signed-out { visibility: hidden }
.sign-in-again { width: 26rem; border: 0; background: none; box-shadow: none }
.sign-in-again[open] { display: grid; gap: 1rem }
.sign-in-again > .row { order: -1 }
.sign-in-again::backdrop { background: var(--background) }
fieldset[name=code] { display: contents }

.set-menu button { max-width: 24rem; height: auto; white-space: normal; overflow-wrap: anywhere }
