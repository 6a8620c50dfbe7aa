@import "stet/look";
@palette { color: #f0a23b; gray: cool }

:root { --font-size: 14px; --font-heading: Georgia, "Times New Roman", serif; --glass: rgb(12 24 36 / 0.8); }
html, body { height: 100%; margin: 0; overflow: hidden; background: #0c1824; }
main { color: #f3efe4; user-select: none; }
canvas { position: fixed; inset: 0; width: 100%; height: 100%; touch-action: none; cursor: crosshair; }

.panel { padding: 10px 14px; border-radius: 12px; background: var(--glass); pointer-events: auto; }
.no-gpu { position: fixed; inset: 40% 0 auto; text-align: center; }
.toasts { --toasts-inset: auto 12px 130px auto; pointer-events: none; }
.toast { pointer-events: auto; }

/* The tools */
main > footer {
  position: fixed; inset: auto 8px 10px;
  display: grid; justify-items: center; gap: 6px;
  pointer-events: none;
}
.advice, .held-up { margin: 0; padding: 2px 12px; border-radius: 12px; background: rgb(12 24 36 / 0.6); text-align: center; }
.held-up { background: #f0a23b; color: #1c1408; }
.tools { display: flex; flex-wrap: wrap; justify-content: center; align-items: center; gap: 6px 18px; padding: 6px 12px; }
.tools > div { display: flex; gap: 4px; }
.tool {
  position: relative; flex-direction: column; gap: 2px;
  width: 58px; height: 54px; padding: 0; border: 0; background: none; box-shadow: none;
  color: inherit; font-size: 12px;
}
.tool svg { width: 22px; height: 22px; }
.tool:hover { background: rgb(255 255 255 / 0.12); }
.tool[aria-pressed="true"] { background: #f0a23b; color: #1c1408; }
.stock { position: absolute; top: 2px; right: 6px; font-weight: 700; }
.tools > .tins { display: grid; grid-template-columns: repeat(3, auto); gap: 6px; }
.tin { width: 24px; height: 24px; min-height: 0; padding: 0; border: 0; border-radius: 50%; }
.tin[aria-pressed="true"] { box-shadow: 0 0 0 2px #0c1824, 0 0 0 4px #f3efe4; }
.tools > .crew { display: grid; grid-template-columns: 1fr auto; align-items: center; gap: 2px; width: 140px; font-size: 12px; }
.crew label { column-gap: 6px; font-size: inherit; }
.crew .undo { padding-inline: 6px; font-size: inherit; }
.crew .cancel { grid-column: span 2; }

/* The view */
canvas.looking { cursor: grab; }
.cursor {
  position: fixed; width: 10px; height: 10px; margin: -5px; border-radius: 50%;
  box-shadow: 0 0 0 2px #fff, 0 0 0 4px #0c1824; pointer-events: none;
}
.zoom { position: fixed; right: 4px; bottom: 4px; }
.zoom button { pointer-events: auto; }

/* The panels */
main > header {
  position: fixed; inset: 10px 10px auto;
  display: grid; grid-template: "almanac inspector books" / minmax(max-content, 1fr) 290px 1fr;
  align-items: start; gap: 8px;
  pointer-events: none;
}
.almanac { grid-area: almanac; justify-self: start; display: grid; gap: 6px; }
.books { grid-area: books; justify-self: end; width: 190px; }
/* It's out of the flow, so its coming and going can't move or resize another panel. */
.inspector { grid-area: inspector; position: absolute; width: 100%; pointer-events: none; }
h1 { margin: 0; font-size: 21px; font-style: italic; font-weight: 400; }
header p { margin: 0; }
.forecast { display: flex; align-items: center; gap: 6px; }
.switches { display: flex; flex-wrap: wrap; gap: 6px; }
.inspector p { margin-bottom: 2px; color: #f7c782; }

header dl { display: grid; grid-template-columns: auto 1fr; gap: 0 10px; margin: 0; font-size: 13px; }
header dt { color: #b4c2cc; font: inherit; white-space: nowrap; }
header dd { margin: 0; text-align: right; font-variant-numeric: tabular-nums; white-space: nowrap; }
.inspector dd { white-space: normal; }
.key::before { content: ""; display: inline-block; width: 8px; height: 8px; margin-right: 6px; border-radius: 2px; background: var(--key); }
.steel { --key: #aab6c4; }
.rust { --key: #e8791e; }
.scrapings { --key: #8a4a2b; }
.outside { --key: #fff; }
.buried { --key: #ff45aa; }
.wet { --key: #2f7be6; }
.protected { --key: #59ffc4; }
.legend { display: flex; flex-wrap: wrap; gap: 0 10px; font-size: 12px; }
.total { color: inherit; font-weight: 600; }
.condition { margin-top: 5px; padding-top: 5px; border-top: 1px solid rgb(255 255 255 / 0.18); }

/* The help */
.help { width: 36rem; }
.help h2 { outline: none; }
.help .shortcuts { display: grid; grid-template-columns: repeat(auto-fill, minmax(9rem, 1fr)); gap: 2px 24px; margin: 12px 0; }

/* The tools close up, to stay clear of the zoom buttons. */
@media (max-width: 959px), (max-height: 560px) {
  .tools > div:first-child { gap: 0; }
  .tool { width: 52px; }
}

/* A small window keeps its sky clear, and has fingers to zoom with. */
@media (max-width: 900px), (max-height: 560px) {
  .panel { padding: 6px 10px; }
  main > header { inset: 6px 6px auto; grid-template: "almanac books" auto "inspector books" 1fr / 1fr auto; gap: 6px; }
  h1 { font-size: 15px; }
  header dl, .forecast, .advice, .held-up, .inspector p { font-size: 11px; }
  .books { width: 150px; }
  .inspector { width: min(100%, 230px); }
  .tool { width: 45px; height: 46px; }
  .stock { right: 2px; }
  .zoom { bottom: 170px; }
}
@media (max-height: 560px) {
  .condition > :not(.line), .advice.stale, h1 { display: none; }
  .advice { margin-right: 116px; }  /* The zoom buttons are beside it. */
  /* They stand on the tools, which a narrow window or a touch screen makes taller. */
  main > footer { grid-template-areas: "held-up" "advice" "tools"; gap: 0; }
  .held-up { grid-area: held-up; margin-bottom: 6px; }
  .advice { grid-area: advice; margin-bottom: 6px; }
  .tools { grid-area: tools; }
  .zoom { grid-area: tools; position: absolute; inset: -2px -4px auto auto; }
}
@media (max-height: 560px) and (min-width: 670px) {
  main > header { grid-template: "almanac inspector books" / auto 1fr auto; }
  .inspector { justify-self: center; }
  .advice { margin-left: 116px; }
}
@media (max-width: 499px) {
  .held-up { margin-right: 116px; }  /* The zoom buttons are beside it. */
}
@media (max-height: 560px) and (min-width: 500px) and (max-width: 669px) {
  .held-up { justify-self: end; margin-right: 116px; max-width: calc(100% - 350px); }  /* So is the inspector. */
}
@media (max-width: 399px) {
  main > header { grid-template-areas: "almanac books" "inspector inspector"; }
}
@media (max-width: 399px) and (min-height: 561px) {
  .zoom { bottom: 186px; }  /* The longest advice may take three lines. */
}

/* The smallest phones need narrower controls, whichever way up they are. */
@media (max-width: 359px), (max-height: 560px) and (max-width: 639px) {
  .panel .small { padding-inline: 5px; }
  .tools { column-gap: 10px; }
  .tool { width: 39px; font-size: 11px; }
  .stock { right: 0; }
  .tools > .crew { width: 128px; font-size: 11px; }
}
