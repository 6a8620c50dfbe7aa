@import "stet/look";
@palette { color: #f0a23b; gray: cool }

:root { --font-size: 14px; --font-heading: Georgia, "Times New Roman", serif; --glass: rgb(12 24 36 / 0.8); }

/* The figures that one part's place is worked out from. */
:root {
  --footer-side: 8px;
  --footer-bottom: 10px;
  --gap-between: 6px;  /* It's between the footer's rows, and round a small window's panels. */
  --small-inspector: 230px;

  /* How far the tools reach up on an upright phone, where they take two rows, 118px in all. That's
     with a mouse. A touch screen makes them 20px taller, which nothing that uses this allows for. */
  --two-rows-reach: calc(var(--footer-bottom) + 118px);

  /* How far the zoom buttons reach in from the window's right edge. They're 104px wide, and keep
     8px inside the corner of .zoom, which every layout puts this far from that edge. */
  --zoom-side: 4px;
  --zoom-reach: calc(104px + 8px + var(--zoom-side));
}

html, body { height: 100%; margin: 0; overflow: hidden; background: #0c1824; }
main { color: #f3efe4; user-select: none; }
canvas { position: fixed; inset: 0; width: 100%; height: 100%; touch-action: none; cursor: crosshair; }

.panel { padding: 10px 14px; border-radius: 12px; background: var(--glass); pointer-events: auto; }
.no-gpu { position: fixed; inset: 40% 0 auto; text-align: center; }
.toasts { --toasts-inset: auto 12px calc(var(--two-rows-reach) + 2px) auto; pointer-events: none; }
.toast { pointer-events: auto; }

/* The tools */
main > footer {
  position: fixed; inset: auto var(--footer-side) var(--footer-bottom);
  display: grid; justify-items: center;
  pointer-events: none;
}
.advice, .held-up { margin: 0 0 var(--gap-between); padding: 2px 12px; border-radius: 12px; background: rgb(12 24 36 / 0.6); text-align: center; }
.held-up { background: #f0a23b; color: #1c1408; }
.tools { display: flex; flex-wrap: wrap; justify-content: center; align-items: center; gap: 6px 18px; padding: 6px 12px; }
.tools > div { display: flex; gap: 4px; }
.tool {
  position: relative; flex-direction: column; gap: 2px;
  width: 58px; height: 54px; padding: 0; border: 0; background: none; box-shadow: none;
  color: inherit; font-size: 12px;
}
.tool svg { width: 22px; height: 22px; }
.tool:hover { background: rgb(255 255 255 / 0.12); }
.tool[aria-pressed="true"] { background: #f0a23b; color: #1c1408; }
.stock { position: absolute; top: 2px; right: 6px; font-weight: 700; }
.tools > .tins { display: grid; grid-template-columns: repeat(3, auto); gap: 6px; }
.tin { width: 24px; height: 24px; min-height: 0; padding: 0; border: 0; border-radius: 50%; }
.tin[aria-pressed="true"] { box-shadow: 0 0 0 2px #0c1824, 0 0 0 4px #f3efe4; }
.tools > .crew { display: grid; grid-template-columns: 1fr auto; align-items: center; gap: 2px; width: 140px; font-size: 12px; }
.crew label { column-gap: 6px; font-size: inherit; }
.crew .undo { padding-inline: 6px; font-size: inherit; }
.crew .cancel { grid-column: span 2; }

/* The view */
canvas.looking { cursor: grab; }
.cursor {
  position: fixed; width: 10px; height: 10px; margin: -5px; border-radius: 50%;
  box-shadow: 0 0 0 2px #fff, 0 0 0 4px #0c1824; pointer-events: none;
}
.zoom button { pointer-events: auto; }

/* The panels */
main > header { position: fixed; inset: 10px 10px auto; display: grid; align-items: start; gap: 8px; pointer-events: none; }
.almanac { grid-area: almanac; justify-self: start; display: grid; gap: 6px; }
.books { grid-area: books; justify-self: end; width: 190px; }
/* It's out of the flow, so its coming and going can't move or resize another panel. */
.inspector { grid-area: inspector; position: absolute; width: 100%; pointer-events: none; }
h1 { margin: 0; font-size: 21px; font-style: italic; font-weight: 400; }
header p { margin: 0; }
.forecast { display: flex; align-items: center; gap: 6px; }
.switches { display: flex; flex-wrap: wrap; gap: 6px; }
.inspector p { margin-bottom: 2px; color: #f7c782; }

header dl { display: grid; grid-template-columns: auto 1fr; gap: 0 10px; margin: 0; font-size: 13px; }
header dt { color: #b4c2cc; font: inherit; white-space: nowrap; }
header dd { margin: 0; text-align: right; font-variant-numeric: tabular-nums; white-space: nowrap; }
.inspector dd { white-space: normal; }
.key::before { content: ""; display: inline-block; width: 8px; height: 8px; margin-right: 6px; border-radius: 2px; background: var(--key); }
.steel { --key: #aab6c4; }
.rust { --key: #e8791e; }
.scrapings { --key: #8a4a2b; }
.outside { --key: #fff; }
.buried { --key: #ff45aa; }
.wet { --key: #2f7be6; }
.protected { --key: #59ffc4; }
.legend { display: flex; flex-wrap: wrap; gap: 0 10px; font-size: 12px; }
.total { color: inherit; font-weight: 600; }
.condition { margin-top: 5px; padding-top: 5px; border-top: 1px solid rgb(255 255 255 / 0.18); }

/* The help */
.help { width: 36rem; }
.help h2 { outline: none; }
.help .shortcuts { display: grid; grid-template-columns: repeat(auto-fill, minmax(9rem, 1fr)); gap: 2px 24px; margin: 12px 0; }

/* How large things are
   The sizes above are for a roomy window. windows.tests lists every break from here on. */

/* Any other window has small panels, to keep its sky clear. */
@media (width <= 900px), (height <= 560px) {
  .panel { padding: 6px 10px; }
  main > header { inset: var(--gap-between) var(--gap-between) auto; gap: var(--gap-between); }
  h1 { font-size: 15px; }
  header dl, .forecast, .advice, .held-up, .inspector p { font-size: 11px; }
  .books { width: 150px; }
  .inspector { width: min(100%, var(--small-inspector)); }
  .tools > div:first-child { gap: 0; }
  .tool { width: 45px; height: 46px; }
  .stock { right: 2px; }

  /* Those tools need a window of 351px in two rows, or of 611px in the one that a short window has
     room for. The smallest phones get narrower controls. */
  @media (width <= 359px), (height <= 560px) and (width <= 639px) {
    .panel .small { padding-inline: 5px; }
    .tools { column-gap: 10px; }
    .tool { width: 39px; font-size: 11px; }
    .stock { right: 0; }
    .tools > .crew { width: 128px; font-size: 11px; }
  }
}

/* Where things go
   Every window has just one of three layouts, which alone places its inspector and zoom buttons.

   Layout  Window                    The inspector is    The zoom buttons are
   Roomy   over 900 by over 560      between the panels  in the corner, beside the tools
   Narrow  up to 900 by over 560     below the weather   above the advice
   Short   any width by up to 560    in either place     on top of the tools */

/* Roomy */
@media (width > 900px) and (height > 560px) {
  main > header { grid-template: "almanac inspector books" / minmax(max-content, 1fr) 290px 1fr; }
  .zoom { position: fixed; right: var(--zoom-side); bottom: var(--zoom-side); }

  /* The tools are 714px wide and centered, so at 946px they'd touch the zoom buttons. */
  @media (width <= 959px) {
    .tools > div:first-child { gap: 0; }
    .tool { width: 52px; }
  }
}

/* Narrow */
@media (width <= 900px) and (height > 560px) {
  main > header { grid-template: "almanac books" auto "inspector books" 1fr / 1fr auto; }

  /* The buttons keep still as the advice changes, so they allow for the longest. Each of its lines
     is 16px high, and it has 4px of padding. */
  .zoom {
    --advice-lines: 2;
    --advice-height: calc(var(--advice-lines) * 16px + 4px);
    position: fixed; right: var(--zoom-side);
    bottom: calc(var(--two-rows-reach) + var(--gap-between) + var(--advice-height));
  }

  /* The word that a repair is waiting is level with the buttons, and would reach them. */
  @media (width <= 499px) {
    .held-up { margin-right: var(--zoom-reach); }
  }

  /* The inspector may no longer fit beside the books, and the advice may take another line. */
  @media (width <= 399px) {
    main > header { grid-template-areas: "almanac books" "inspector inspector"; }
    .zoom { --advice-lines: 3; }
  }
}

/* Short. camera.stet has the heights of its weather's panel and its tools. */
@media (height <= 560px) {
  .condition > :not(.line), .advice.stale, h1 { display: none; }

  /* The buttons stand 10px above the tools, however tall those are, counting the 8px that they
     keep themselves. The advice is beside them. */
  main > footer { grid-template-areas: "held-up" "advice" "tools"; }
  .held-up { grid-area: held-up; }
  .advice { grid-area: advice; margin-right: var(--zoom-reach); }
  .tools { grid-area: tools; }
  .zoom { grid-area: tools; position: absolute; top: -2px; right: calc(var(--zoom-side) - var(--footer-side)); }

  /* There's room for the inspector between the panels, and for the advice to be centered. */
  @media (width >= 670px) {
    main > header { grid-template: "almanac inspector books" / auto 1fr auto; }
    .inspector { justify-self: center; }
    .advice { margin-left: var(--zoom-reach); }
  }

  /* Otherwise it's below the weather, and the word that a repair is waiting keeps clear of the
     buttons. */
  @media (width < 670px) {
    main > header { grid-template: "almanac books" auto "inspector books" 1fr / 1fr auto; }
    .held-up { margin-right: var(--zoom-reach); }
  }

  /* Where there's room, that word keeps clear of the inspector too, and of the gap on each side. */
  @media (500px <= width < 670px) {
    .held-up {
      --inspector-reach: calc(var(--small-inspector) + 2 * var(--gap-between) - var(--footer-side));
      justify-self: end; max-width: calc(100% - var(--inspector-reach) - var(--zoom-reach));
    }
  }

  /* The inspector may no longer fit beside the books. */
  @media (width <= 399px) {
    main > header { grid-template-areas: "almanac books" "inspector inspector"; }
  }
}
