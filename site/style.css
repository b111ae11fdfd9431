@import "stet/look";

@palette { color: #b3283f; gray: warm; buttons: ink }

:root {
  --font-heading: "Iowan Old Style", "Palatino Linotype", Palatino, Georgia, "Liberation Serif", serif;
  --desk: #f0e8d6;
  --panel: #faf5e9;
  --rule: #ddd1b8;
  --paper: #fffdf8;
  --ink: #25243a;
  --first-thread: #b3283f;
  --second-thread: #14618f;
}

/* Anything that belongs to a region has its color's name as a class. */
.red { --hue: #ee6a5f }
.blue { --hue: #5d9df0 }
.yellow { --hue: #f6d250 }
.green { --hue: #4fae6d }
.violet { --hue: #a683e8 }
.orange { --hue: #f79d4a }
.teal { --hue: #56d2cb }
.pink { --hue: #f7a6cf }
.lime { --hue: #bbdd62 }
.slate { --hue: #97a3b6 }

html, body, .page { background: var(--desk); color: var(--ink) }

.page {
  --stage-size: clamp(22rem, 100dvh - 9rem, 56rem);
  max-width: calc(var(--stage-size) + 30rem);
  margin-inline: auto;
  padding: 0 1rem .5rem;
}

.masthead { display: flex; align-items: center; gap: .5rem; min-height: 3.25rem }
.tagline { flex: 1; margin: .4rem 0 0 .6rem; color: var(--muted-foreground); font-size: .85rem }
.masthead h1 { margin: 0; font-size: 1.75rem; font-style: italic; font-weight: 400 }

.desk {
  display: grid;
  grid-template: "play heading" auto "play notebook" 1fr / minmax(0, 1fr) 25rem;
  gap: .75rem 3rem;
  align-items: start;
}
.play-area { grid-area: play; display: grid; gap: .35rem }
.notebook { grid-area: notebook; display: grid; gap: 1rem }

/* It keeps one height, so that the atlas doesn't move under the pointer when the words change. */
.remark {
  display: flex;
  align-items: center;
  min-height: 6.1rem;
  margin: 0;
  padding: .4rem .8rem;
  border-left: 3px solid var(--ink);
  background: var(--panel);
  font-size: .9rem;
  line-height: 1.45;
}
.remark.solved { min-height: 0; border-color: #3c8a52; background: #e4f0d8 }

dialog { width: min(46rem, 100vw - 1.5rem); max-width: none; background: var(--panel); color: var(--ink) }
dialog[role=alertdialog] { width: min(32rem, 100vw - 3rem) }
dialog header { display: flex; align-items: center; justify-content: space-between }
dialog h2 { font: 1.6rem var(--font-heading) }
dialog h3 { font: 1.25rem var(--font-heading) }

@media (max-width: 56rem) {
  .page { max-width: 36rem; padding-inline: .6rem }
  .masthead { gap: .25rem }
  .masthead h1 { flex: 1; font-size: 1.3rem }
  .masthead button { padding-inline: .5rem }
  .tagline { display: none }
  .desk { grid-template: "heading" "play" "notebook" / minmax(0, 1fr) }
}

/* At 390 × 800, everything down to "Rule it out" fits on one screen. */
@media (max-width: 30rem) {
  .masthead { min-height: 0; height: 2.2rem }
  .masthead button, .toolbar > button, .pencil-bar > button { min-height: 0; height: 2rem }
  .segmented > button { min-height: 0; height: 1.625rem }
  .desk { grid-template: "heading" "play" "pencil" "remark" "atlas" "witnesses" "lesson" / minmax(0, 1fr); gap: .2rem }
  .play-area { gap: .2rem }
  .notebook { display: contents }
  .remark { grid-area: remark; min-height: 4.4rem; padding: .15rem .5rem; font-size: .8rem; line-height: 1.25 }
  .remark.solved { margin-block: .5rem; padding-block: .4rem }
  .finale { grid-area: atlas; margin-top: .5rem }
}
