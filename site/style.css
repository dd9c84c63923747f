@import "stet/look";

/* The blue of the tower's glass, with sandy grays. */
@palette { color: #14659b; gray: warm }

td .badge { margin-inline-start: .5rem }
.requests small, .booked small { white-space: normal }
.booked .clash { justify-self: start; align-self: start; margin-top: .25rem }
a.account { text-decoration: none }
.narrow-form { max-width: 28rem }
.newcomer { width: 100%; max-width: 30rem; margin: 2rem auto }
.wide-form { max-width: 60rem }

/* Short fields that share a line. */
.fields { display: grid; grid-template-columns: repeat(auto-fit, minmax(5.5rem, 1fr)); gap: .75rem }

/* Checkboxes or radio buttons that look like a row of keys. */
.toggles { display: flex; flex-flow: row wrap; gap: .375rem; padding: 0; border: 0 }
.toggles label {
  display: block;
  position: relative;
  padding: .4rem .7rem;
  border: 1px solid var(--input);
  border-radius: var(--radius);
  cursor: pointer;
}
.toggles input { position: absolute; inset: 0; width: 100%; height: 100%; margin: 0; opacity: 0; cursor: pointer }
.toggles label:has(:checked) { border-color: var(--primary); background: var(--primary); color: var(--primary-foreground) }
.toggles label:has(:focus-visible) { outline: 2px solid var(--ring); outline-offset: 2px }
.toggles .field-error { flex-basis: 100% }

.welcome { display: grid; justify-items: center; gap: .5rem; margin-block: 3rem 1.5rem; text-align: center }
.welcome > * { margin: 0 }
.welcome svg { width: 3rem; height: 3rem; color: var(--primary-text) }
.sign-in { width: 100%; max-width: 24rem; margin-inline: auto }
.signed-out { visibility: hidden }
.sign-in-again { width: 26rem; border: 0; background: none; box-shadow: none }
.sign-in-again[open] { display: grid; gap: 1rem }
.sign-in-again > .row { order: -1 }
.sign-in-again::backdrop { background: var(--background) }
fieldset[name=code] { display: contents }

/* A floor from above. Each wall runs clockwise. */
.floor-plan {
  display: grid;
  grid-template: ". north ." 2rem "west inside east" minmax(7rem, auto) ". south ." 2rem / 2.5rem 1fr 2.5rem;
  gap: .25rem;
  overflow-x: auto;
}
.wall { display: flex; gap: .25rem }
.wall.north { grid-area: north }
.wall.east { grid-area: east; flex-direction: column }
.wall.south { grid-area: south; flex-direction: row-reverse }
.wall.west { grid-area: west; flex-direction: column-reverse }
.floor-plan .inside {
  grid-area: inside;
  display: grid;
  place-content: center;
  padding: .5rem;
  border-radius: var(--radius);
  background: var(--muted);
  color: var(--muted-foreground);
  text-align: center;
}
.window {
  position: relative;
  display: flex;
  flex: 1;
  align-items: center;
  justify-content: center;
  min-width: 1.75rem;
  min-height: 1.75rem;
  border: 1px solid var(--input);
  border-radius: .25rem;
  font-size: .8rem;
}
.window input { position: absolute; inset: 0; width: 100%; height: 100%; margin: 0; opacity: 0; cursor: pointer }
.window:has(:checked), .window.mine { border-color: var(--primary); background: var(--primary); color: var(--primary-foreground) }
.window:has(:focus-visible) { outline: 2px solid var(--ring); outline-offset: -4px }

/* What the colors mean, wherever times are drawn. */
:root {
  --free: light-dark(#2a86c4, #5db2ea);
  --private: light-dark(#8a4fb0, #c79be6);
  --cradle: light-dark(#c26a00, #f3a641);
}
.free { --tone: var(--free) }
.private_hours { --tone: var(--private) }
.cradle_busy { --tone: var(--cradle) }
.closed { --tone: var(--border) }
.legend { display: flex; flex-wrap: wrap; gap: .25rem 1rem; margin-block: 0; padding: 0; list-style: none; font-size: .85rem; color: var(--muted-foreground) }
.legend li { display: flex; align-items: center; gap: .375rem; margin: 0 }
.swatch { width: .75rem; height: .75rem; border-radius: .2rem; background: var(--tone) }

/* Choosing a starting time. */
.two-columns { display: grid; gap: 1.25rem; align-items: start; grid-template-columns: minmax(0, 1fr) }
@media screen and (min-width: 56rem) { .two-columns { grid-template-columns: minmax(0, 3fr) minmax(0, 2fr) } }
@media screen {
  .proposal .run-sheet:only-child { max-height: 24.5rem }
  .proposal .sheets:has(.sheet-stage) { max-height: 24.5rem; overflow-y: auto }
}
/* On a phone the proposal is below the times, so its button stays in view above the nav. */
@media screen and (max-width: 40rem) {
  .proposal > .primary { position: fixed; z-index: 5; inset: auto 1rem 4.5rem; width: auto; min-height: 2.75rem; box-shadow: 0 2px 12px #0005 }
}
.days { display: grid; grid-template-columns: repeat(7, minmax(0, 1fr)); gap: 0 }
.days [role=tab] { display: block; height: auto; padding: .5rem .25rem; white-space: normal }
.days [role=tab][aria-selected=true] { border-radius: var(--radius) var(--radius) 0 0; background: var(--muted) }
.day { display: grid; gap: .25rem; text-align: center }
.day small { color: var(--muted-foreground) }
@media (max-width: 40rem) {
  .days [role=tab] { padding-inline: .125rem; white-space: nowrap }
  .day, .day small { font-size: .7rem }
}
.day-bar { display: flex; height: .5rem; overflow: hidden; border-radius: .25rem }
.day-bar span { flex: 1; background: var(--tone) }
.slots { display: grid; grid-template-columns: repeat(4, minmax(0, 1fr)); gap: .375rem }
@media (min-width: 76rem) { .slots { grid-template-columns: repeat(8, minmax(0, 1fr)) } }
.slot {
  display: flex;
  align-items: center;
  justify-content: center;
  gap: .25rem;
  padding: .55rem 0;
  border: 1px solid transparent;
  border-radius: var(--radius);
  font-variant-numeric: tabular-nums;
}
.slot svg { width: .85rem; height: .85rem }
.slot.free { border-color: var(--tone); color: var(--primary-text); font-weight: 600 }
.slot.with-stop { border-style: dashed }
.swatch.with-stop { display: flex; width: auto; height: auto; padding: .1rem; border: 1px dashed var(--tone); background: none; color: var(--primary-text) }
.swatch.with-stop svg { width: .75rem; height: .75rem }
.slot.free:hover { background: color-mix(in srgb, var(--tone) 15%, transparent) }
.slot.free[aria-pressed=true] { background: var(--primary); color: var(--primary-foreground) }
.slot:disabled { opacity: 1; background: color-mix(in srgb, var(--tone) 14%, transparent); color: var(--tone) }
.slot.closed { color: var(--muted-foreground); text-decoration: line-through }
@media print { .no-print { display: none } }

/* A descent's stages. The line beside them is dashed during a stop. */
.landings { --gap: .375rem }
.landings fieldset { display: contents }
.stages { flex-basis: 100%; margin-block: .25rem; padding: 0; list-style: none; font-size: .9rem; font-variant-numeric: tabular-nums }
.stages li, .sheet-stop { margin: 0; padding: .2rem 0 .2rem .75rem; border-inline-start: 3px solid var(--cradle) }
.stages li { display: flex; flex-wrap: wrap; align-items: center; gap: .25rem .75rem }
.stages .stop, .sheet-stop { border-inline-start-style: dashed; color: var(--muted-foreground) }
.sheet-stop { margin-top: 1rem }
.sheet-stage { margin-block: 1rem .5rem; font-size: 1rem; break-after: avoid }

/* The tower, unfolded against the sky. */
.dust-fresh { --tone: #3f9bd8 }
.dust-light { --tone: #9cc3cf }
.dust-heavy { --tone: #d9c08c }
.dust-caked { --tone: #a9773f }
.dust-unknown { --tone: #9a968f }
.facade {
  display: flex;
  flex-wrap: wrap;
  gap: 1.5rem;
  padding: 2rem 2rem .75rem;
  border-radius: calc(var(--radius) * 2);
  background: linear-gradient(light-dark(#cfe7f7, #0d2438), light-dark(#fbf0dc, #2b2419));
}
.facade + .legend { margin-block: .75rem 1.5rem }
.swatch.cradle-mark { border: 1.5px solid #1d2f3f; background: #ff9d1c }
.strip-name { display: inline-flex; align-items: center; gap: .5rem; font-weight: 600 }
.face { flex-basis: 7rem; min-width: 0; text-align: center }
.face p { margin: .125rem 0 0; font-weight: 600 }
.glass { display: flex; flex-wrap: wrap; gap: .5rem 0 }
.strip { display: grid; flex: 1; gap: .375rem; min-width: 1.5rem; color: var(--foreground); font-size: .75rem; text-decoration: none }
.panes {
  position: relative;
  height: 15rem;
  border: solid light-dark(#2f4558, #0a141d);
  border-width: 5px 1.5px 2px;
  background: var(--tone) linear-gradient(#ffffff30, transparent 80%, #1d2f3f70 80%);
}
.strip:hover .panes { filter: brightness(1.12) }

/* The cradle hangs from two ropes, which are as long as the floors above it. */
.cradle { position: absolute; inset: 0 25% auto; border-inline: 1px solid #1d2f3f; transition: height 1s }
.cradle::after {
  content: "";
  position: absolute;
  inset: 100% -5px auto;
  height: .7rem;
  border: 1.5px solid #1d2f3f;
  border-radius: 0 0 3px 3px;
  background: #ff9d1c;
}
@media (max-width: 40rem) {
  .facade { padding: 1rem 1rem .5rem; gap: 1rem }
  .panes { height: 8rem }
}

/* A resident's next visits. */
.news { display: flex; flex-direction: column; align-self: stretch; gap: .75rem }
.news > .alert { margin: 0 }
.visits {
  display: grid;
  flex: 1;
  align-content: center;
  gap: .375rem;
  padding: 2rem;
  border-radius: calc(var(--radius) * 2);
  background: linear-gradient(160deg, #0f4f7c, #1f7ab8);
  color: #fff;
}
.visits > * { margin: 0 }
.visits h2 { font-size: clamp(1.5rem, 4vw, 2.4rem); color: inherit }
.visits .eyebrow { font-weight: 600; letter-spacing: .06em; text-transform: uppercase; color: #ffd9a0 }
.visits ul:not(:empty) { margin-top: 1rem; padding: 1rem 0 0; border-top: 1px solid #ffffff50; list-style: none }
.cleanings { margin: 0; padding: 0; list-style: none; text-align: start }
.change, .moved-out, .home-edit { max-width: none }
.moved-out, .home-edit { align-items: center }
.moved-out span, .home-edit span { flex: 1 }
.private-icon { color: var(--private) }

/* A resident's week. Each track is one day, with a line every three hours. */
.week { display: grid; grid-template-columns: auto minmax(0, 1fr); gap: .375rem .75rem; align-items: center; font-size: .85rem }
.scale { display: flex; color: var(--muted-foreground); font-size: .75rem }
.scale span { flex: 1; min-width: 0 }
.track {
  position: relative;
  height: 1.5rem;
  border-radius: .25rem;
  background: var(--muted) linear-gradient(to left, var(--border) 1px, transparent 1px) 0 0 / 12.5%;
}
.bar { position: absolute; inset-block: .2rem; min-width: 4px; border-radius: .2rem; background: var(--tone) }
.bar.cradle_busy { inset-block: -.1rem }
@media (max-width: 40rem) { .scale span:nth-child(even) { visibility: hidden } }
