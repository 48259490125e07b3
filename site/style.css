@import "stet/look";

@palette { color: #777777; gray: neutral; buttons: ink }

:root {
  --ink: #0b0b0b;
  --paper: #eeeeee;
  --faded: #ababab;
  --radius: 2px;
  --font-size: 17px;
  --font-sans: Georgia, "Liberation Serif", serif;
  --font-heading: var(--font-sans);
  background: var(--ink);
}

/* The screen is as large as it can be while the bar under it still fits in the window. */
.theater {
  display: grid;
  grid-template-columns: min(100%, max(40rem, (100dvh - 7.5rem) * 16 / 9));
  place-content: start center;
  gap: 0.5rem;
  min-height: 100dvh;
  padding: 0.5rem;
  background: var(--ink);
  color: var(--paper);
}

.screen { display: grid; grid-template-columns: 100%; container-type: inline-size }
.screen > * { grid-area: 1 / 1 }
#film { width: 100%; height: auto; border-radius: 1.5cqw; touch-action: none; cursor: crosshair }

.bar {
  display: flex;
  flex-wrap: wrap;
  align-items: center;
  justify-content: space-between;
  gap: 0.6rem 1.2rem;
}

.bar p { margin: 0 }
.bar small { color: var(--faded) }
button.primary { min-height: 2.8rem; padding-inline: 1.2rem; font-size: 1.1rem }

.tools { display: grid; flex: 0 1 31rem; grid-template-columns: repeat(5, 1fr); gap: 0.3rem }
.tools button { position: relative; display: grid; gap: 0; height: auto; padding: 0.45rem 0.2rem }
.tools b { font-size: 1.1rem }
.tools kbd { all: unset; position: absolute; top: 0.1rem; left: 0.35rem; font-size: 0.75rem; opacity: 0.7 }
button[aria-pressed="true"] { --faded: #333333; background: var(--paper); color: var(--ink) }

.countdown { display: flex; flex: 1 1 7rem; align-items: center; gap: 0.5rem; line-height: 1.1 }
.countdown b { min-width: 2.4ch; font-size: 2.4rem; font-variant-numeric: lining-nums; text-align: center }
.countdown.urgent b { background: var(--paper); color: var(--ink) }

.figures { display: flex; flex-wrap: wrap; gap: 0.4rem 0.8rem; margin: 0 }
.figures div { display: grid; min-width: 7.4rem }
.figures dt { color: var(--faded); font-size: 0.85rem; font-style: italic }
.figures dd { margin: 0; font-size: 1.35rem; font-variant-numeric: lining-nums; line-height: 1.15 }

@media (max-width: 36rem) {
  .tools kbd { display: none }
}
