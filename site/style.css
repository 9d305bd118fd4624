@import "stet/look";
@palette { color: #e9a93a; gray: warm }

html, body { margin: 0; height: 100%; overflow: hidden; background: #1d1410; }
:root { --font-size: 14px; }
canvas { position: fixed; inset: 0; width: 100%; height: 100%; touch-action: none; cursor: crosshair; }
canvas:focus-visible { outline: none; }
.crosshair {
  --line: linear-gradient(white, white) center no-repeat;
  position: fixed; z-index: 1; width: 22px; height: 22px; translate: -50% -50%; pointer-events: none;
  background: var(--line), var(--line); background-size: 100% 2px, 2px 100%; filter: drop-shadow(0 0 2px black);
}
.crosshair-keys { position: fixed; inset: calc(var(--top-bar) + 8px) 0 auto; margin: 0; text-align: center; color: #f3e7cd; text-shadow: 0 0 4px black; pointer-events: none; }
.no-gpu { position: fixed; inset: 45% 0 auto; text-align: center; }

/* The table fills the gap between these two bars, so their heights mustn't depend on what they say. */
main > header, main > footer {
  position: fixed; left: 0; right: 0; box-sizing: border-box; padding: 0 16px;
  display: flex; align-items: center; justify-content: space-between; gap: 4px 16px;
  background: rgb(18 12 9 / 0.82); backdrop-filter: blur(8px); user-select: none;
}
main > header { top: 0; min-height: 56px; }
main > footer { bottom: 0; min-height: 72px; flex-wrap: wrap; column-gap: 6px; }

.toasts { --toasts-inset: auto 1rem calc(var(--bottom-bar) + 1rem) auto; }

h1 { margin: 0; font: 500 22px/1 Georgia, "Times New Roman", serif; color: #f3e7cd; white-space: nowrap; }
h1 i { color: #f0ae35; }

.notice { flex: 1; display: flex; align-items: center; justify-content: center; gap: 12px; height: 56px; color: #d9c9ae; line-height: min(1.25em, 18px); }
.notice p { margin: 0; max-height: 100%; overflow-y: auto; }
.notice.warning { color: #ffc178; }
.notice button { flex: none; }
.transport, .pickers, .paints, .brushes { display: flex; align-items: center; gap: 8px; }
.pickers select { width: auto; }
.mend {
  --highest: calc(var(--top-bar) + min(64px, 8vh));
  --lowest: calc(100% - var(--bottom-bar) - min(88px, 14vh));
  position: fixed; translate: -50% -50%; border: 0; border-radius: 99px; background: #b3f9e1; color: #0c2a20; font-weight: 600; white-space: nowrap; box-shadow: 0 2px 10px black;
}
.hands-free, .countdown { white-space: nowrap; color: #c4b498; font-variant-numeric: tabular-nums; }
.help { user-select: text; }
.help h2 { outline: none; }
.help dl.shortcuts { display: block; columns: 2; column-gap: 2rem; }
.play { min-width: 104px; }

.whereabouts { position: absolute; bottom: 100%; left: 50%; translate: -50% -6px; pointer-events: none; display: flex; margin: 0; text-align: center; }
.whereabouts div { width: 76px; }
.whereabouts dt { font-size: 11px; color: #a8987f; }
.whereabouts dd { margin: 0; font-variant-numeric: tabular-nums; color: #f3e7cd; }

.dab { display: block; width: var(--size); height: var(--size); border-radius: 50%; background: currentColor; }
.dab-fine { --size: 4px; }
.dab-medium { --size: 9px; }
.dab-broad { --size: 15px; }

/* Its word goes under it, as the yarns' counts do, since the bar has little width to spare. */
.mirror { flex: none; display: grid; grid-template-columns: auto; place-content: center; justify-items: center; gap: 2px; font-size: 11px; line-height: 1.2; color: #c4b498; }
.mirror input { margin: 0; }
@media (pointer: coarse) { .mirror { min-width: 40px; min-height: 44px; } }

.skein[aria-pressed=true] .ball { outline: 2px solid #f3e7cd; outline-offset: 2px; }
.yarns { display: flex; }
.skein { display: grid; justify-items: center; gap: 4px; width: 70px; padding: 5px 0 2px; border-radius: 8px; }
.skein small { font-size: 11px; color: #c4b498; white-space: nowrap; font-variant-numeric: tabular-nums; }
.skein.short small { padding: 0 3px; border-radius: 4px; background: #ff5fa8; color: black; font-weight: 600; }
.ball {
  width: 32px; height: 32px; border-radius: 50%;
  background-image: repeating-radial-gradient(circle at 120% 130%, transparent 0 3px, rgb(0 0 0 / 0.24) 4px 5px);
  box-shadow: inset -4px -5px 8px rgb(0 0 0 / 0.45), inset 2px 3px 5px rgb(255 255 255 / 0.2);
}

@media (max-width: 1220px) {
  :root { --font-size: 13px; --spacing: 3px; }
  main > header, main > footer { padding: 0 10px; }
  main > header { column-gap: 10px; }
  @media (pointer: fine) { main > footer .segmented button { padding-inline: 7px; } }
  .notice { font-size: 13px; gap: 6px; }
  /* Their words take two lines, to leave the message its room. */
  .notice button { width: min-content; height: auto; padding: 2px 6px; line-height: 1.1; white-space: normal; }
  .notice .match { width: 5.4em; }
  .skein { width: 62px; }
  .skein small { font-size: 10px; }
}

@media (max-width: 1000px) {
  main > footer { justify-content: center; padding-block: 6px; }
}

/* The message has a line of its own, unless the window is too low to spare one. */
@media (max-width: 799px), (max-width: 1080px) and (min-height: 561px) {
  main > header { flex-wrap: wrap; padding-block: 8px; }
  .notice { order: 1; flex-basis: 100%; height: 36px; }
}

@media (max-width: 720px), (max-width: 1080px) and (max-height: 560px) {
  h1 { display: none; }
  .play { min-width: 0; }
  .transport > button, .transport > .segmented button { padding-inline: 6px; font-size: 13px; }
  .hands-free { flex: none; gap: 4px; font-size: 11px; }
}

@media (max-width: 720px) {
  .transport { flex: 1; justify-content: space-between; gap: 2px; }
  /* Undo and the brushes may move up a row, where there's room beside the tools. */
  .paints { display: contents; }
}

@media (max-width: 600px) {
  .notice { height: 68px; }
}

@media (max-width: 400px) {
  .skein { width: 56px; }
  .skein small { width: min-content; white-space: normal; text-align: center; }
}

/* A phone held sideways needs its height for the table. The counts fit under its lowest spools. */
@media (max-height: 560px) {
  main > header, main > footer { padding-block: 2px; row-gap: 0; }
  main > footer > .segmented button { font-size: 13px; }
  .skein { gap: 3px; padding: 4px 0 0; }
  .ball { width: 22px; height: 22px; }
  .whereabouts { translate: -50% -2px; gap: 5px; line-height: 1.1; }
  .whereabouts div { width: auto; min-width: 38px; white-space: nowrap; }
  .whereabouts dt { font-size: 10px; }
  .whereabouts dd { font-size: 12px; }
}
