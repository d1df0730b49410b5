@import "stet/look";
@palette { color: #e9a23b; gray: warm }

:root { --radius: 12px; --font-heading: "Iowan Old Style", Palatino, Georgia, serif; }
/* The panels shrink in a window that's too low to hold them one above another. */
html { font-size: min(1rem, 7px + 2.3vh); }
html, body { margin: 0; height: 100%; overflow: hidden; background: #060b0d; }
main { color: #fbeed6; user-select: none; }
canvas { position: fixed; inset: 0; width: 100%; height: 100%; touch-action: none; outline: none; }

.glass { background: rgb(9 12 16 / 0.84); border: 1px solid rgb(251 238 214 / 0.12); border-radius: 14px; }
.no-gpu { position: fixed; inset: 45% 0 auto; text-align: center; }

header { position: fixed; top: 0.75rem; left: 0.75rem; padding: 0.6rem 0.9rem; pointer-events: none; }
h1 { margin: 0; font-size: 1.3rem; font-weight: 500; }

.surface { --swatch: #f2a030; }
.underground { --swatch: #d9758c; }
.castings { --swatch: #8a6240; }
.shares { display: flex; height: 6px; margin: 0.4rem 0 0.5rem; border-radius: 3px; overflow: hidden; }
.shares span { background: var(--swatch); }
header dl { display: block; margin: 0; font-size: 0.78rem; font-variant-numeric: tabular-nums; }
.balance dl div { display: flex; justify-content: space-between; gap: 0 1rem; }
header dd { margin: 0; white-space: nowrap; }
header dt { color: inherit; font: inherit; opacity: 0.8; white-space: nowrap; }
.balance dt::before { content: "●"; margin-right: 0.4em; color: var(--swatch, transparent); }
.fallen { margin-top: 0.2rem; padding-top: 0.2rem; border-top: 1px solid rgb(251 238 214 / 0.2); }
.population dl { display: flex; justify-content: space-between; gap: 0 0.6rem; margin-top: 0.3rem; padding-top: 0.3rem; border-top: 1px solid rgb(251 238 214 / 0.2); }

footer { position: fixed; inset: auto 0.5rem 0.75rem; display: grid; justify-items: center; gap: 0.4rem; pointer-events: none; }
.caption { margin: 0; padding: 0.35rem 1rem; font: italic 1.05rem/1.4 var(--font-heading); color: #bdf1ff; text-align: center; }
.hint { margin: 0; padding: 0.2rem 0.8rem; font-size: 0.8rem; text-align: center; }
.controls { display: flex; gap: 2px; padding: 4px; pointer-events: auto; }
.controls button { flex-direction: column; gap: 1px; height: auto; min-width: 3.9rem; padding: 0.4rem 0.5rem 0.25rem; font-size: 0.72rem; color: inherit; }
.controls hr { margin: 0.4rem 0.2rem; border: 0; border-left: 1px solid rgb(251 238 214 / 0.18); }
.controls svg { width: 1.2rem; height: 1.2rem; }
.controls button[aria-pressed="true"] { background: #f2b04e; color: #241505; }

/* The panels are sized by the font, so the layouts change at widths that go by it too. */
body { container-type: inline-size; }

@container (width <= 38.75rem) {
  header { right: 0.75rem; }
  h1 { font-size: 1.1rem; }
  header dl { font-size: 0.66rem; }
  .balance dl { display: flex; justify-content: space-between; gap: 0; }
  .population dl { flex-wrap: wrap; gap: 0 0.3rem; }
  .population dl div { display: flex; gap: 0.25em; }
  .balance dl div { display: block; }
  .fallen { margin: 0; padding: 0; border: 0; }
  footer { inset: auto 0.25rem 0.25rem; gap: 2px; }
  .caption { padding: 2px 0.5rem; font-size: 0.8rem; line-height: 1.2; border-radius: 10px; }
  .hint { padding: 1px 0.4rem; font-size: 0.66rem; line-height: 1.2; }
  .controls { gap: 0; padding: 2px; }
  .controls button { min-width: 2.3rem; padding: 0.3rem 0 0.2rem; font-size: 0.6rem; }
}

@container (width < 22.5rem) {
  .balance dl { display: grid; grid-template-columns: 1fr 1fr; gap: 0.2rem 0; }
  .controls button { min-width: 2rem; padding-inline: 1px; }
}

/* The tools take one row, and the other buttons a second. */
@container (width < 20rem) {
  header { padding-inline: 0.5rem; }
  .controls { flex-wrap: wrap; justify-content: center; }
  .controls button { flex: 0 0 20%; }
  .controls hr { flex-basis: 100%; margin: 0; border: 0; }
}

/* On a sideways phone the panels keep to the outer 28% at each side, which camera.stet relies on. */
@media (orientation: landscape) and (min-width: 480px) and (max-height: 500px) {
  html { font-size: min(1rem, 2.82vw, 5.34vh); }
  header, footer, .hint { position: fixed; width: min(28vw - 4px, 14rem); }
  header { inset: 4px auto auto 4px; padding: 0.4rem; }
  h1 { font-size: 0.85rem; }
  header dl { font-size: 0.66rem; line-height: 1.25; }
  .balance dl { display: block; }
  .balance dl div { display: flex; flex-wrap: wrap; gap: 0 0.15rem; }
  .balance dd { margin-left: auto; }
  .population dl { flex-wrap: wrap; gap: 0 0.5rem; }
  .population dl div { display: flex; flex: 1 0 40%; justify-content: space-between; gap: 0.25em; }
  footer { inset: 4px 4px 4px auto; align-content: end; justify-items: stretch; gap: 4px; }
  .caption { padding: 0.25rem 0.4rem; font-size: 0.8rem; line-height: 1.2; }
  .hint { inset: auto auto 4px 4px; padding: 0.25rem 0.4rem; font-size: 0.66rem; line-height: 1.2; }
  .controls { display: grid; grid-template-columns: repeat(3, 1fr); gap: 0; padding: 2px; }
  .controls button { min-width: 0; padding: 0.3rem 0 0.2rem; font-size: 0.66rem; }
  .controls hr { display: none; }
}
