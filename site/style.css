@import "stet/look";
@palette { color: #f0a23b; gray: cool }

:root { --font-size: 14px; --font-heading: Georgia, "Times New Roman", serif; --glass: rgb(12 24 36 / 0.8); }
html, body { height: 100%; margin: 0; overflow: hidden; background: #0c1824; }
main { color: #f3efe4; user-select: none; }
canvas { position: fixed; inset: 0; width: 100%; height: 100%; touch-action: none; cursor: crosshair; }

.panel { padding: 10px 14px; border-radius: 12px; background: var(--glass); pointer-events: auto; }
.no-gpu { position: fixed; inset: 40% 0 auto; text-align: center; }
.toasts { --toasts-inset: auto 12px 130px auto; }

/* The tools */
main > footer {
  position: fixed; inset: auto 8px 10px;
  display: grid; justify-items: center; gap: 6px;
  pointer-events: none;
}
.advice { margin: 0; padding: 2px 12px; border-radius: 12px; background: rgb(12 24 36 / 0.6); text-align: center; }
.tools { display: flex; flex-wrap: wrap; justify-content: center; align-items: center; gap: 6px 18px; padding: 6px 12px; }
.tools > div { display: flex; gap: 4px; }
.tool {
  position: relative; flex-direction: column; gap: 2px;
  width: 58px; height: 54px; padding: 0; border: 0; background: none; box-shadow: none;
  color: inherit; font-size: 12px;
}
.tool svg { width: 22px; height: 22px; }
.tool:hover { background: rgb(255 255 255 / 0.12); }
.tool[aria-pressed="true"] { background: #f0a23b; color: #1c1408; }
.stock { position: absolute; top: 2px; right: 6px; font-weight: 700; }
.tools > .tins { display: grid; grid-template-columns: repeat(3, auto); gap: 6px; }
.tin { width: 24px; height: 24px; min-height: 0; padding: 0; border: 0; border-radius: 50%; }
.tin[aria-pressed="true"] { box-shadow: 0 0 0 2px #0c1824, 0 0 0 4px #f3efe4; }
.tools > .crew { flex-direction: column; width: 140px; }

/* The view */
canvas.looking { cursor: grab; }
.zoom { position: fixed; right: 4px; bottom: 4px; }
