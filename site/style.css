@import "stet/look";

@palette { color: #2f5d8a; gray: warm; buttons: ink }

:root {
  --radius: 8px;
  --mono: ui-monospace, "SF Mono", Menlo, Consolas, "DejaVu Sans Mono", monospace;
  --serif: Charter, "Iowan Old Style", Georgia, serif;
  --desk: light-dark(#f5f2ec, #151413);
  --paper: light-dark(#fff, #201f1d);
  --good-color: light-dark(#1c7548, #63cf97);
  --gap-color: light-dark(#9a5b00, #f2b64d);
  --conflict-color: light-dark(#c2283c, #ff8492);
  --unused-color: light-dark(#7443a8, #c9a4f5);
  --merge-color: light-dark(#2f5d8a, #8dbbea);
}

html, body { background: var(--desk) }

/* The frame */

.app { max-width: 96rem; margin-inline: auto; padding: 0 1.25rem 2rem }

.toolbar {
  display: flex;
  flex-wrap: wrap;
  align-items: center;
  gap: 0.25rem 0.75rem;
  padding-block: 0.7rem;
}

.toolbar h1 {
  display: flex;
  align-items: center;
  gap: 0.5rem;
  margin: 0;
  font: 700 1.15rem var(--serif);
}

.toolbar .row { --gap: 0 }

.toolbar .title {
  flex: 1 1 7rem;
  width: 0;
  border-color: transparent;
  background: none;
  box-shadow: none;
  font: italic 1.05rem var(--serif);
}

.toolbar .title:hover { border-color: var(--border) }

main {
  display: grid;
  grid-template: "sheet report" auto "map report" 1fr / minmax(0, 1fr) 25rem;
  align-items: start;
  gap: 1rem;
}

.panel { border: 1px solid var(--border); border-radius: 12px; background: var(--paper) }
.hint { margin-block: 0; color: var(--muted-foreground); font-size: 0.8rem }
.hint code { margin-inline: 0.15rem; white-space: nowrap }

@media (width >= 66rem) {
  main.many-inputs { grid-template-areas: "sheet sheet" "map report" }
}

@media (width < 66rem) {
  .app { padding-inline: 0.6rem }
  main { grid-template: "sheet" "report" "map" / minmax(0, 1fr) }
}

/* The table */

.sheet { grid-area: sheet; overflow: hidden }
.sheet > div { max-height: 70vh; border: 0; border-radius: 0 }
.sheet > header { padding: 0.4rem 0.6rem; border-bottom: 1px solid var(--border) }
.sheet > footer { --gap: 0.25rem; padding: 0.35rem 0.6rem; border-top: 1px solid var(--border) }

/* The columns fit what's typed in them, in place of the widths that data_table sets. */
.sheet table { table-layout: auto; width: 100% !important; min-width: 0 !important }
.sheet col { width: auto !important }

.sheet tr { --row-background: var(--paper) }
.sheet :is(th, td) { height: auto; padding: 0 0.15rem }
.sheet th { padding-block: 0.35rem; background: color-mix(in srgb, var(--desk) 50%, var(--paper)) }
.sheet th small { display: block; padding-inline: 0.5rem; font-weight: 400; line-height: 1.5rem }

.sheet :is(th, td):is(:first-child, :last-child):not([colspan]) {
  width: 1%;
  padding-inline: 0.4rem;
}

/* A double rule sets the outcome apart, as it does in a printed table. */
.sheet :is(th.outcome, td:has(.outcome)) { border-inline-start: 3px double var(--border) }

.sheet td:has(.outcome) { position: relative }
.sheet input.outcome { padding-left: 1.7rem; font-weight: 600 }

.swatch {
  position: absolute;
  top: calc(50% - 0.4rem);
  left: 0.65rem;
  width: 0.8rem;
  height: 0.8rem;
  border-radius: 3px;
  box-shadow: inset 0 0 0 1px #8884;
  pointer-events: none;
}

.sheet input {
  display: block;
  field-sizing: content;
  width: auto;
  min-width: 100%;
  height: 2rem;
  min-height: 0;
  padding: 0 0.5rem;
  border: 0;
  border-radius: 4px;
  outline-offset: -2px;
  background: none;
  box-shadow: none;
  font: 0.875rem var(--mono);
}

.sheet input:hover { background: color-mix(in srgb, currentColor 5%, transparent) }
.sheet input:focus { outline: 2px solid var(--merge-color) }
.sheet .heading { display: flex; align-items: center }
.sheet .heading .name { flex: 1 0 auto; min-width: 4rem }
.sheet .name { height: 1.6rem; color: var(--foreground); font: 600 0.9rem var(--font-sans) }
.sheet .domain { height: 1.5rem; color: var(--merge-color); font-size: 0.8rem }

.sheet input[aria-invalid="true"] {
  background: color-mix(in srgb, var(--conflict-color) 9%, transparent);
  color: var(--conflict-color);
  text-decoration: underline wavy 1px;
}

.sheet input[aria-invalid="true"]:placeholder-shown {
  background: color-mix(in srgb, var(--gap-color) 12%, transparent);
  text-decoration: none;
}

.sheet .quiet {
  width: 1.6rem;
  min-width: 0;
  height: 1.6rem;
  min-height: 0;
  color: var(--muted-foreground);
}

.row-buttons { display: flex }

@media (hover: hover) {
  .sheet :is(th, tbody tr):not(:hover, :focus-within) .quiet { opacity: 0 }
}

.row-number {
  display: block;
  min-width: 1.5rem;
  min-height: 1.5rem;
  padding: 0 0.25rem;
  border-radius: 1rem;
  color: var(--muted-foreground);
  font: 0.8rem var(--mono);
  text-align: center;
}

.row-number.in-conflict { background: #d1344a; color: #fff }
.row-number.is-unused { background: #7443a8; color: #fff }

.sheet th.decides { width: 1%; text-align: end }
.decides b { padding-inline: 0.5rem; color: var(--foreground); font: 600 0.9rem/1.6rem var(--font-sans) }

.decided-count {
  display: block;
  padding-inline: 0.5rem;
  color: var(--muted-foreground);
  font: 0.8rem var(--mono);
  text-align: end;
  white-space: nowrap;
}

.decided-count .unused { color: var(--unused-color); font-weight: 700 }

.sheet tr:has(.matched) {
  --row-background: color-mix(in srgb, var(--merge-color) 11%, var(--paper));
}

/* Outcomes have tints. Gaps and conflicts have patterns, so they don't depend on color alone. */

.tint-0 { --hue: 305 }
.tint-1 { --hue: 155 }
.tint-2 { --hue: 205 }
.tint-3 { --hue: 260 }
.tint-4 { --hue: 115 }
.tint-5 { --hue: 345 }
.tint-6 { --hue: 50 }
.tint-7 { --hue: 180 }

.fill { background: light-dark(oklch(0.88 0.065 var(--hue)), oklch(0.42 0.07 var(--hue))) }
.fill.undecided { background: var(--border); font-style: italic }
.fill.covered { background: var(--good-color) }

.fill.gap {
  background:
    repeating-linear-gradient(135deg, #e39b1bb0 0 12.5%, transparent 12.5% 50%) 0 0 / 8px 8px
    light-dark(#fff6e0, #33280f);
}

.fill.conflict {
  background:
    repeating-linear-gradient(45deg, #fff5 0 1px, transparent 1px 6px),
    repeating-linear-gradient(135deg, #fff5 0 1px, transparent 1px 6px) #d1344a;
}

/* The summary and the findings */

.report {
  grid-area: report;
  display: grid;
  grid-template-columns: minmax(0, 1fr);
  gap: 0.5rem;
  outline: 0;
}

.summary { display: grid; gap: 0.6rem; padding: 0.9rem 1rem }

.summary h2 {
  display: flex;
  align-items: center;
  gap: 0.4rem;
  margin: 0;
  font: 700 1.5rem/1.2 var(--serif);
}

.summary.sound {
  border-color: var(--good-color);
  background: color-mix(in srgb, var(--good-color) 7%, var(--paper));
}

.summary.sound h2 { color: var(--good-color) }

.shares { display: flex; gap: 2px; height: 0.75rem }
.shares span { min-width: 6px; border-radius: 3px }

.sum { display: block; margin: 0 }
.sum div { display: flex; flex-wrap: wrap; align-items: baseline; column-gap: 0.5rem }

.sum div:last-child {
  margin-top: 0.2rem;
  padding-top: 0.2rem;
  border-top: 1px solid;
  font-weight: 600;
}

.sum dt { color: inherit; font: inherit }

.sum dd {
  margin: 0 0 0 auto;
  font-variant-numeric: tabular-nums;
  overflow-wrap: anywhere;
  text-align: end;
}

.finding {
  --tone: var(--foreground);
  display: grid;
  gap: 0.3rem;
  padding: 0.6rem 1rem 0.7rem;
  overflow-wrap: anywhere;
}

.finding.is-gap { --tone: var(--gap-color) }
.finding.is-conflict { --tone: var(--conflict-color) }
.finding.is-unused { --tone: var(--unused-color) }
.finding.is-merge { --tone: var(--merge-color) }
.finding.is-slip { border-style: dashed; border-color: var(--muted-foreground) }
.finding header { display: flex; flex-wrap: wrap; align-items: center; gap: 0.1rem 0.5rem }
.finding h3 { margin: 0; color: var(--tone); font-size: 0.95rem }
.finding p { margin: 0; text-wrap: wrap }
.finding small { color: var(--muted-foreground) }

.witness {
  display: block;
  margin-inline: -0.4rem;
  padding: 0.25rem 0.4rem;
  border-radius: 6px;
  background: color-mix(in srgb, var(--tone) 8%, transparent);
  font-size: 0.825rem;
  text-align: start;
  white-space: normal;
}

.witness:is(:hover, [aria-pressed="true"]) { box-shadow: inset 0 0 0 1px var(--tone) }
.witness::before { content: "e.g. "; font-style: italic; white-space: pre }

.repair { margin-inline: auto -0.4rem }
.repair kbd { font-size: 0.65rem }

@media (hover: none) {
  .repair kbd { display: none }
}

/* The map */

.map { grid-area: map }

.map > header {
  display: flex;
  flex-wrap: wrap;
  align-items: center;
  gap: 0.4rem 0.8rem;
  padding: 0.7rem 1rem;
}

.map h2 { margin: 0 0.4rem 0 0; font: 700 1.2rem var(--serif) }

.map :is(h3, label) {
  display: flex;
  align-items: center;
  gap: 0.4rem;
  margin: 0;
  font-size: 0.85rem;
}

.map label { color: var(--muted-foreground); font-weight: 400 }

.map :is(input, select) {
  field-sizing: content;
  width: auto;
  min-width: 3rem;
  height: 1.9rem;
  min-height: 0;
  padding-block: 0;
  color: var(--foreground);
}

.legend { display: flex; align-items: center; gap: 0.3rem; margin-left: auto }
.legend > * { margin-left: 0.5rem }
.legend .fill { width: 0.9rem; height: 0.9rem; border-radius: 3px }

.slices { display: flex; flex-wrap: wrap; gap: 0.75rem 1.25rem; padding: 0 1rem 0.6rem }

.plot {
  display: grid;
  flex: 999 1 24rem;
  grid-template: "down tiles" 1fr ". across" auto / auto 1fr;
  min-width: 0;
  max-height: 32rem;
  overflow: auto;
}

.plot ol {
  position: sticky;
  z-index: 1;
  display: grid;
  margin: 0;
  padding: 0;
  background: var(--paper);
  list-style: none;
}

.plot li {
  margin: 0;
  padding: 0.3rem 0.4rem;
  color: var(--muted-foreground);
  font: 0.75rem var(--mono);
  white-space: nowrap;
}

.plot .down { grid-area: down; left: 0; grid-auto-rows: 1fr; place-items: center end }

.plot .across {
  grid-area: across;
  bottom: 0;
  grid-auto-columns: 1fr;
  grid-auto-flow: column;
  min-width: max-content;
  text-align: center;
}

.plot.crowded .across li {
  justify-self: center;
  padding-inline: 0.4rem;
  padding-block: 0.1rem;
  writing-mode: vertical-rl;
  text-align: start;
}

.plot .tiles { grid-area: tiles; min-height: 13rem }

.tiles { position: relative; display: block }
.tile { position: absolute; box-shadow: inset 0 0 0 0.5px var(--paper) }
.plot .tile { border-radius: 6px; box-shadow: inset 0 0 0 1.5px var(--paper) }

.tile button {
  display: grid;
  place-items: center;
  width: 100%;
  height: 100%;
  min-height: 0;
  padding: 0;
  overflow: hidden;
  outline-offset: -4px;
}

.tile button:hover { background: #8882 }

.tile span {
  max-width: 100%;
  padding-inline: 0.3rem;
  overflow: hidden;
  border-radius: 4px;
  font-size: 0.85rem;
  font-weight: 600;
  text-overflow: ellipsis;
  white-space: nowrap;
}

.tile.gap span { background: var(--paper); color: var(--gap-color) }
.tile.conflict span { background: var(--paper); color: var(--conflict-color) }

.tiles .pin {
  position: absolute;
  margin: 0.4rem;
  pointer-events: none;
  transition: left 0.15s, top 0.15s;
}

.held {
  display: grid;
  flex: 1 1 12rem;
  align-content: start;
  gap: 0.6rem;
  max-height: 32rem;
  padding: 0 4px;
  overflow-y: auto;
}

.thumbnails {
  display: grid;
  grid-template-columns: repeat(auto-fill, minmax(5rem, 1fr));
  gap: 0.4rem 0.6rem;
  align-items: start;
  margin-top: 0.4rem;
}

.thumbnails button {
  display: block;
  padding: 0;
  background: none;
  color: var(--muted-foreground);
  font: 0.75rem var(--mono);
  overflow-wrap: anywhere;
  text-align: center;
  white-space: normal;
}

.thumbnails .tiles {
  height: 3.2rem;
  margin-bottom: 0.35rem;
  overflow: hidden;
  border-radius: 4px;
  outline-offset: 1px;
}

.thumbnails :hover .tiles { outline: 2px solid var(--border) }
.thumbnails [aria-pressed="true"] { color: var(--foreground); font-weight: 700 }
.thumbnails [aria-pressed="true"] .tiles { outline: 2px solid }

/* Trying some inputs */

.probe {
  display: flex;
  flex-wrap: wrap;
  align-items: center;
  gap: 0.4rem 0.8rem;
  padding: 0.6rem 1rem;
  border-top: 1px solid var(--border);
}

.probe output::before { content: "→ " }
.says-gap { color: var(--gap-color) }
.says-conflict { color: var(--conflict-color) }

.pin {
  width: 0.8rem;
  height: 0.8rem;
  border: 2px solid #fff;
  border-radius: 50%;
  background: #111;
  box-shadow: 0 0 0 1px #111;
}

/* Help */

.help h2 { font-family: var(--serif) }
.help h3 { margin-block: 1rem 0.4rem }
.help p { margin-block: 0.5rem }
.notation { display: grid; grid-template-columns: auto 1fr; gap: 0.25rem 1rem; margin: 0 }
.notation dd { margin: 0 }

/* Phones */

@media (width < 36rem) {
  .toolbar .row button { padding-inline: 0.45rem }
  .sheet input { padding-inline: 0.25rem }
  .sheet .heading .name { min-width: 0 }
  .slices { padding-inline: 0.5rem }
  .plot li { padding-inline: 0.1rem; font-size: 0.65rem }
  .tile span { padding-inline: 1px; font-size: 0.65rem }
}
