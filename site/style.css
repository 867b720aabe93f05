@import "stet/look";

@palette { color: #f7b733; gray: cool }

:root {
  --font-size: 14px;
  --main-button-height: 42px;
  /* What's kept clear for the desk's footer, which lies over whatever scrolls beneath it. */
  --footer-room: 8rem;
  --font-heading: "Iowan Old Style", "Palatino Linotype", Palatino, Georgia, "Liberation Serif", serif;
}

/* The game is always dark, like its sea. */
:root:has(.game) {
  --background: #0a1722;
  --card: #0e1f2d;
  --popover: #0e1f2d;
  --muted: #122636;
  --secondary: #172d3e;
  --accent: #1c3447;
  --border: #213a4d;
  --primary: #f7b733;
  --primary-hover: #ffca5c;
  --primary-foreground: #201500;
  --selected: #1c3447;
}

.game {
  display: grid;
  grid-template: "top top" auto "stage desk" minmax(0, 1fr) / minmax(0, 1fr) clamp(370px, min(30vw, 52vh), 480px);
  height: 100dvh;
  background: var(--background);
}

h1, h2, h3, p, dl { margin: 0 }
h2, h3 { font-family: var(--font-heading); letter-spacing: 0 }

.game > main { grid-area: stage; min-width: 0 }
.game [role=tabpanel] { height: 100%; margin: 0; padding: 0 }
.stage { position: relative; display: grid; grid-template-rows: minmax(0, 1fr) auto; height: 100%; outline: none }

/* The islands leave the northwest of the map empty, so cards go there. */
.map-card {
  position: absolute;
  top: 14px;
  left: 14px;
  display: grid;
  gap: 10px;
  width: 336px;
  max-height: calc(100% - 60px);
  overflow-y: auto;
  padding: 14px 16px;
  border: 1px solid var(--border);
  border-radius: 12px;
  background: #0b1a27f2;
  box-shadow: 0 10px 30px #0006;
}
.map-card > header { display: flex; align-items: start; justify-content: space-between; scroll-margin-top: 15px }
.map-card h2 { font-size: 1.45rem; line-height: 1.15 }
.welcome { gap: 14px; padding: 22px }
.welcome h2 { font-size: 2.2rem; line-height: 1.05 }

.desk {
  grid-area: desk;
  display: flex;
  flex-direction: column;
  overflow-y: auto;
  border-left: 1px solid var(--border);
  background: var(--card);
  outline: none;
}
.desk > section, .desk > footer { display: grid; gap: 7px; padding: 11px 16px }
.desk > * + * { border-top: 1px solid var(--border) }
.desk header { display: flex; align-items: baseline; justify-content: space-between; gap: 8px }
.desk h2 { font-size: 1.25rem }
.desk > footer { position: sticky; bottom: 0; margin-top: auto; padding-bottom: 5px; background: var(--card) }

.desk .ending h2 { margin-top: 10px; color: var(--primary); font-size: 2rem; line-height: 1.05 }
.chart-canvas { display: block; width: 100%; aspect-ratio: 360 / 176 }
.main-button { min-height: var(--main-button-height); font-size: 1.1rem; font-weight: 700 }
/* The look shrinks a pressed button, and the ends of one this wide would slip from under the press. */
.main-button:active { scale: none }
.split-bar { display: flex; height: 10px; overflow: hidden; border-radius: 5px; background: var(--accent) }

.sheet-of-figures { display: grid; grid-template-columns: minmax(0, 1fr); grid-auto-rows: max-content; gap: 12px; height: 100%; overflow-y: auto; padding: 16px }
/* All the columns fit beside the desk. On a phone the rows are cards, whose padding holds labels. */
@media (min-width: 901px) {
  .households :is(td, th) { padding-inline: 6px }
  .households td .link { white-space: nowrap }
  .households th, .households th * { white-space: normal; line-height: 1.15 }
  .households th button { text-align: inherit }
}
.bulk-actions {
  position: sticky;
  bottom: 0;
  z-index: 3;
  justify-self: center;
  padding: 10px;
  border: 1px solid var(--border);
  border-radius: 12px;
  background: var(--card);
  box-shadow: 0 6px 24px #000a;
}
.desk .claims-table { max-height: 22rem }
.desk .claims-table table { min-width: 0 !important }
.desk .claims-table :is(td, th) { height: auto; padding: 3px 4px; font-size: 0.78rem }

.prompt { color: var(--primary); font-weight: 600 }
.hint { color: var(--muted-foreground); font-size: 0.88rem; line-height: 1.35 }

.figures { display: flex; flex-direction: column; gap: 1px }
.figures > div { display: flex; align-items: baseline; justify-content: space-between; gap: 12px }
.figures dt { color: var(--muted-foreground); font-size: inherit; font-weight: 400 }
.figures dd { margin: 0; font-weight: 600; font-variant-numeric: tabular-nums; text-align: right }
.figures .total { margin-top: 3px; padding-top: 4px; border-top: 1px solid var(--border) }
.figures .total dt { color: inherit; font-weight: 600 }

.legend { display: flex; flex-wrap: wrap; gap: 0 13px; color: var(--muted-foreground); font-size: 0.85rem }
.desk .legend { column-gap: 9px; font-size: 0.8rem }
.map-legend { justify-content: center; padding: 5px 12px }
.key { display: inline-flex; align-items: baseline; gap: 5px }
.key i { align-self: center; width: 11px; height: 11px; border-radius: 2px; background: currentColor }
.key.dot i { width: 9px; height: 9px; border-radius: 50% }
.key.line i { width: 16px; height: 2px }

@media (max-height: 720px) {
  .desk > section, .desk > footer { gap: 3px; padding-block: 5px }
}

/* On a small screen, the card and the desk go below the map, and the main button stays in reach. */
@media (max-width: 900px), (max-height: 540px) {
  :root { scroll-padding-bottom: var(--footer-room) }
  .game { display: block; height: auto; min-height: 100dvh; padding-bottom: var(--footer-room) }
  .stage { display: block }
  .map-card { position: static; width: auto; max-height: none; margin: 4px 10px 10px; box-shadow: none }
  .welcome h2 { font-size: 1.6rem }
  .desk { border-left: 0 }
  .desk > footer { position: fixed; inset: auto 0 0; z-index: 4; padding-top: 7px }
  .chart-canvas { max-width: 34rem; margin-inline: auto }
  .bulk-actions { position: fixed; inset: auto 10px calc(var(--footer-room) - 0.5rem) }
}
