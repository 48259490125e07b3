/* Each part has one section, with all of its rules for every size of screen. Two sizes recur:
   - A narrow screen, such as an upright phone, is (max-width: 36rem).
   - A phone on its side is (max-height: 30rem) and (min-width: 36rem).
   The theater also has the class "morning" or "verdict" during those scenes. */

@import "stet/look";

@palette { color: #777777; gray: neutral; buttons: ink }

:root {
  --ink: #0b0b0b;
  --paper: #eeeeee;
  --faded: #ababab;
  --radius: 2px;
  --font-size: 17px;
  --font-sans: Georgia, "Liberation Serif", serif;
  --font-heading: var(--font-sans);
  background: var(--ink);
}

@keyframes gate-weave {
  20% { translate: 0 1px; opacity: 0.96 }
  45% { translate: 1px 0 }
  70% { translate: 0 -1px; opacity: 0.97 }
}

/* --- The theater --- */

/* The screen is as large as it can be while what's under it still fits in the window. An allowance
   is the height that's set aside for a part, and the bar's is enough for it to wrap once. */
.theater {
  --edge: 0.5rem;
  --between: 0.5rem;
  --bar-allowance: 7rem;
  --under-screen: calc(var(--between) + var(--bar-allowance));
  --fitting-width: calc((100dvh - 2 * var(--edge) - var(--under-screen)) * 16 / 9);
  --least-width: 32rem;
  display: grid;
  grid-template-columns: min(100%, max(var(--least-width), var(--fitting-width)));
  place-content: start center;
  gap: var(--between);
  min-height: 100dvh;
  padding: var(--edge);
  background: var(--ink);
  color: var(--paper);
}

/* The morning's picture is a little smaller, to leave room for the account above the bar. */
.theater.morning {
  --account-allowance: 2.25rem;
  --under-screen: calc(2 * var(--between) + var(--account-allowance) + var(--bar-allowance));
  --bar-area: 3 / 1;
}

/* The verdict has no bar to leave room for, and may scroll down, so a low window doesn't narrow it. */
.theater.verdict { --least-width: 54rem }

/* A phone on its side has no room under the picture, so the bar goes beside it. */
@media (max-height: 30rem) and (min-width: 36rem) {
  .theater:not(.verdict) {
    --bar-width: 12rem;
    --under-screen: 0rem;
    --screen-width: min(100% - var(--between) - var(--bar-width), var(--fitting-width));
    grid-template-columns: var(--screen-width) var(--bar-width);
  }

  /* The account stays under the picture, where its caption takes a line of its own. */
  .theater.morning {
    --account-allowance: 3.75rem;
    --bar-width: 13rem;
    --under-screen: calc(var(--between) + var(--account-allowance));
    --bar-area: 1 / 2 / 3;
    grid-template: auto 1fr / var(--screen-width) minmax(var(--bar-width), 20rem);
  }
}

/* --- The screen --- */

.screen { display: grid; grid-area: 1 / 1; grid-template-columns: 100%; container-type: inline-size }
.screen > * { grid-area: 1 / 1 }
#film { width: 100%; height: auto; border-radius: 1.5cqw }
#film.workable { touch-action: none; cursor: crosshair }
#film:focus-visible { outline: 1px solid #777777 }

/* The projector's lamp is dimmer toward the corners. */
.screen::after {
  content: "";
  grid-area: 1 / 1;
  border-radius: 1.5cqw;
  box-shadow: inset 0 0 6cqw 0.5cqw #000000b0;
  pointer-events: none;
}

@media (max-height: 30rem) and (min-width: 36rem) {
  .screen { align-self: start }
}

/* --- The piano --- */

/* It has the screen's top right corner. Whatever could run into it keeps this much clear. */
:root { --piano-room: 3rem }
.pianist { z-index: 2; grid-area: 1 / 1; place-self: start end; margin: 0; background: var(--ink) }

/* A small picture has no room for it beside the morning's hours, so it takes the bar's last corner. */
@media (max-width: 56rem), (max-height: 41rem) {
  .morning .pianist { grid-area: var(--bar-area); align-self: end }
  .morning .bar .row { margin-right: var(--piano-room) }
}

/* --- The opening's title --- */

.marquee {
  z-index: 1;
  place-self: start center;
  margin: 3.4cqw 0 0 10.3cqw;
  padding: 1.1cqw 2.2cqw 1.3cqw;
  border: max(3px, 0.5cqw) double var(--paper);
  outline: 0.6cqw solid var(--ink);
  background: var(--ink);
  text-align: center;
}

.marquee h1 { margin: 0; font-size: 3.7cqw; font-variant: small-caps; font-weight: 400; line-height: 1.1 }
.marquee p { margin: 0; color: var(--faded); font-size: 1.7cqw; font-style: italic }

@media (prefers-reduced-motion: no-preference) {
  .marquee h1 { animation: gate-weave 0.6s steps(1) infinite }
}

@media (max-width: 36rem) {
  .marquee { margin: 1cqw var(--piano-room) 0 0 }
  .marquee h1 { font-size: 5.4cqw }
  .marquee p { font-size: 3.2cqw }
}

/* --- The builder's advice --- */

.advice {
  z-index: 1;
  place-self: start center;
  max-width: calc(100cqw - 2 * var(--piano-room));
  margin: 2.2cqw 0 0;
  padding: 0.9cqw 2.4cqw;
  border: 3px double var(--paper);
  background: var(--ink);
  font-size: max(0.8rem, 2.3cqw);
  font-style: italic;
  line-height: 1.2;
  text-align: center;
  pointer-events: none;
}

.advice.urgent { border-color: var(--ink); background: var(--paper); color: var(--ink) }

/* --- Title cards --- */

.title-card {
  z-index: 1;
  display: grid;
  padding: 3cqw;
  border-radius: 1.5cqw;
  background: radial-gradient(#222222, #0e0e0e 75%);
  text-align: center;
  pointer-events: auto;
}

.title-card > div {
  position: relative;
  display: grid;
  grid-template-columns: 100%;
  place-content: center;
  justify-items: center;
  gap: max(0.7rem, 1.6cqw);
  padding: max(1.2rem, 2.5cqw) 6cqw;
  border: max(4px, 0.55cqw) double var(--paper);
}

.title-card :is(h2, p, blockquote) { margin: 0; overflow-wrap: anywhere; text-wrap: balance }
.title-card :is(h2, blockquote) { max-width: calc(100cqw - 2 * var(--piano-room)) }
.title-card h2 { font-size: max(1.5rem, 3.6cqw); font-weight: 400; line-height: 1.1 }
.title-card blockquote { padding: 0; border: 0; color: inherit; font-style: italic }
.title-card .brief { max-width: 36em; font-size: max(1rem, 2.1cqw); font-style: italic }
.title-card form { display: grid; gap: 0.7rem; width: min(100%, 16rem) }
.title-card form button { justify-self: stretch }
.title-card input { font-size: 1.2rem; text-align: center }
.title-card .row { justify-content: center }

.fret { position: absolute; width: 4.5cqw; fill: none; stroke: currentColor; stroke-width: 1.6 }
.fret[data-corner="0"] { top: 0.8cqw; left: 0.8cqw }
.fret[data-corner="1"] { top: 0.8cqw; right: 0.8cqw; rotate: 90deg }
.fret[data-corner="2"] { right: 0.8cqw; bottom: 0.8cqw; rotate: 180deg }
.fret[data-corner="3"] { bottom: 0.8cqw; left: 0.8cqw; rotate: 270deg }

/* The verdict's standings come nearer to the border than its heading, which has to clear the frets. */
.verdict .title-card > div { padding-inline: 2.5cqw }
.verdict .title-card h2 { margin-inline: 3.5cqw }

@media (max-width: 36rem) {
  .title-card > div { padding-inline: 2.5cqw }
}

/* --- Her remarks, which are on title cards --- */

.remark { display: grid; pointer-events: none }
.remark blockquote { font-size: 5cqw; line-height: 1.25; text-shadow: 0 0 0.3em #ffffff66 }

@media (prefers-reduced-motion: no-preference) {
  .remark .title-card > div { animation: gate-weave 0.6s steps(1) infinite }
}

/* --- The verdict's standings --- */

.standings { width: min(100%, max(50rem, 72cqw)); font-variant-numeric: lining-nums }

/* The columns share whatever room there is, where the table would rather scroll sideways. */
.standings table { min-width: 0 }
.standings :is(th, td) { padding-inline: 0.6rem }

/* The table gives a column's class only to its cells, so a heading is known by its label. */
.standings th[aria-label="Damper"] { width: max(104px, 11cqw) }

.standings td { font-size: max(0.8rem, 1.8cqw); overflow-wrap: anywhere; vertical-align: middle; white-space: normal }
.standings canvas { display: block; width: 40cqw; max-width: 100%; height: auto; margin-left: auto }

/* Up to this width the table makes a card of each turn, which has its paper beside its words. */
@media (max-width: 48rem) {
  .standings tbody tr { display: grid; grid-template: 1fr auto auto auto auto 1fr / auto minmax(0, 1fr) max(104px, 36%); gap: 0 0.6rem; padding: 0.35rem 0 }
  .standings tbody tr > * { display: block; grid-column: 2; width: auto; min-width: 0; margin: 0; padding: 0; line-height: 1.3; text-align: left }
  .standings tbody tr > .place-column { grid-area: 2 / 1 }
  .standings tbody tr > .name-column { grid-row: 2 }
  .standings tbody tr > .sleep-column { grid-row: 3 }
  .standings tbody tr > .rice-column { grid-row: 4 }
  .standings tbody tr > .damper-column { grid-row: 5 }
  .standings tbody tr > .floor-column { grid-area: 1 / 3 / -1; align-self: center }

  /* A card has no headings, and a bare time or "Never" wouldn't say what it's for. */
  .standings tbody tr > .damper-column::before { all: unset; content: "damper: "; color: var(--faded) }
  .standings tbody tr > .floor-column::before { content: none }
}

@media (max-width: 36rem) {
  .standings { text-align: left }
  .standings td { font-size: 1rem }
}

/* --- The bar of controls --- */

.bar {
  display: flex;
  flex-wrap: wrap;
  align-items: center;
  justify-content: space-between;
  gap: 0.6rem 1.2rem;
}

.bar p { margin: 0 }
.bar small { color: var(--faded) }
.morning .bar { grid-area: var(--bar-area) }

/* With last night's house, the bar may be wider than the picture, so as to stay in one row. */
.bar.with-last-house { column-gap: 0.8rem; margin-inline: min(0px, (100% - min(100vw - 2rem, 70rem)) / 2) }

@media (max-height: 30rem) and (min-width: 36rem) {
  .bar { align-content: start; gap: 0.4rem; font-size: 0.85rem }
  .bar.with-last-house { row-gap: 0.3rem; margin-inline: 0 }
}

/* --- Buttons --- */

button.primary, .row > button { min-height: 2.7rem; padding-inline: 1rem; font-size: 1.05rem }
button[aria-pressed="true"] { --faded: #333333; background: var(--paper); color: var(--ink) }

/* A tile has a name, with a small line under it. */
button.tile { white-space: normal; position: relative; display: grid; gap: 0; height: auto; padding: 0.45rem 0.2rem }

/* --- The choice of night --- */

.evenings { display: grid; flex: 0 1 31rem; grid-template-columns: repeat(3, 1fr); gap: 0.3rem }
.pitch { flex: 1 1 12rem; font-style: italic; line-height: 1.3 }

@media (max-height: 30rem) and (min-width: 36rem) {
  .evenings { grid-template-columns: 1fr }
}

/* --- The materials --- */

.tools { display: grid; flex: 2 1 23rem; max-width: 31rem; grid-template-columns: repeat(5, 1fr); gap: 0.3rem }
.tools b { font-size: 1.1rem }
.tools kbd { all: unset; position: absolute; top: 0.1rem; left: 0.35rem; font-size: 0.75rem; opacity: 0.7 }
.with-last-house .tools { flex-grow: 20 }

@media (max-width: 36rem) {
  .tools kbd { display: none }
}

@media (max-height: 30rem) and (min-width: 36rem) {
  .tools { grid-template-columns: 1fr 1fr }
  .tools .tile { padding-block: 0.15rem; line-height: 1.1 }

  /* They close up into rows of three and two, to leave one for last night's house. */
  .with-last-house .tools { grid-template-columns: repeat(6, 1fr) }
  .with-last-house .tools .tile { grid-column: span 2 }
  .with-last-house .tools .tile:nth-child(n + 4) { grid-column: span 3 }
  .with-last-house .tools kbd { left: 0.15rem }
}

/* --- Last night's house --- */

.last-house { flex: 1 1 10rem; align-content: center; line-height: 1.2; overflow-wrap: anywhere }

@media (max-height: 30rem) and (min-width: 36rem) {
  .last-house.tile { padding-block: 0.15rem; line-height: 1.1 }
  .last-house small { font-size: 0.8rem }
}

/* --- The damper --- */

.damper { display: grid; flex: 1 1 13rem; grid-template-columns: auto minmax(0, 9rem) 1fr; align-items: center; gap: 0.15rem 0 }
.damper label { margin-right: 0.6rem; font-size: 1.1rem; font-weight: 700 }
.damper select { font-variant-numeric: lining-nums }
.damper small { grid-column: 1 / -1; font-size: 0.8rem; line-height: 1.15 }

/* --- The countdown --- */

.countdown { display: flex; flex: 1 1 7rem; align-items: center; gap: 0.5rem; line-height: 1.1 }
.countdown b { min-width: 2.4ch; font-size: 2.4rem; font-variant-numeric: lining-nums; text-align: center }
.countdown.urgent b { background: var(--paper); color: var(--ink) }

/* --- The morning's opinion and lesson --- */

.opinion { flex: 1 1 100%; display: flex; flex-wrap: wrap; align-items: baseline; gap: 0 1rem }
.opinion h2 { margin: 0; font-size: 1.4rem; font-style: italic; font-weight: 400 }
.opinion p { color: var(--faded) }

@media (max-height: 30rem) and (min-width: 36rem) {
  .opinion h2 { font-size: 1.05rem }
}

/* --- The night's and the morning's figures --- */

.figures { display: flex; flex-wrap: wrap; gap: 0.4rem 0.8rem; margin: 0 }
.figures div { display: grid; min-width: 7.4rem }
.figures dt { color: var(--faded); font-size: 0.85rem; font-style: italic; overflow-wrap: anywhere }
.figures dd { margin: 0; font-size: 1.35rem; font-variant-numeric: lining-nums; line-height: 1.15 }

@media (max-width: 36rem) {
  .figures div { min-width: 5.4rem }
}

@media (max-height: 30rem) and (min-width: 36rem) {
  .figures div { min-width: 5.4rem }
  .figures dd { font-size: 1.05rem }
}

/* --- The morning's account --- */

.account { display: flex; flex-wrap: wrap; align-items: center; gap: 0.1rem 1rem; margin: 0; font-size: 0.85rem; font-variant-numeric: lining-nums; line-height: 1.2 }
.account figcaption { flex: 1 1 16rem; margin: 0; color: var(--paper); font-size: inherit }
.account figcaption i { color: var(--faded) }
.account figcaption span { display: inline-block }
.account ul { display: grid; flex: 20 1 36rem; grid-template-columns: repeat(5, 1fr); gap: 0.25rem 0.7rem; margin: 0; padding: 0 }
.account li { display: grid; grid-template-columns: 2.9rem 1fr; align-content: end; align-items: center; margin: 0 }
.account li span { grid-column: 1 / -1; font-style: italic }
.account li b { font-size: 1rem }
.gauge { height: 0.7rem; border: 1px solid #777777 }
.gauge div { height: 100%; background: var(--paper) }

@media (max-width: 36rem) {
  .account ul { grid-template-columns: 100% }
  .account li { grid-template-columns: 7.5rem 2.9rem 1fr }
  .account li span { grid-column: auto }
}

@media (max-height: 30rem) and (min-width: 36rem) {
  .account { align-content: start; font-size: 0.8rem }
}
