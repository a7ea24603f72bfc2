@import "stet/look";
@palette { color: #1596b8 }

:root { --gold: #ffd97a; --radius: 12px; }
html, body { margin: 0; height: 100%; overflow: hidden; background: #04294a; }
canvas { position: fixed; inset: 0; width: 100%; height: 100%; touch-action: none; cursor: crosshair; }
canvas, .sky, .breathe, .ledger { -webkit-user-select: none; user-select: none; }

/* A touch can't zoom in. If the browser zooms in anyway, a pinch anywhere undoes it. */
:where(main:not(.zoomed-in)) *, main:not(.zoomed-in) ::backdrop { touch-action: pan-x pan-y; }
.zoomed-in canvas { touch-action: pinch-zoom; }

.no-gpu { position: fixed; inset: 45% 1rem auto; text-align: center; color: white; }

.glass { color: white; background: rgb(4 28 58 / 0.62); border-radius: 14px; }
.sky, .ledger { position: fixed; pointer-events: none; font-variant-numeric: tabular-nums; }
.scoreboard *, .advice { margin: 0; }

/* The advice is up here so that it hides no cargo. */
.sky {
  inset: 12px 12px auto;
  display: grid;
  grid-template: "score advice tools" / auto 1fr auto;
  align-items: start;
  gap: 6px 8px;
}

.scoreboard {
  grid-area: score;
  justify-self: start;
  display: grid;
  grid-template-columns: auto auto;
  align-items: baseline;
  gap: 2px 14px;
  padding: 8px 14px 12px;
  font-size: 13px;
}
.scoreboard h1 { grid-column: 1 / -1; font: italic 16px/1.3 Georgia, serif; letter-spacing: 0.02em; }
.scoreboard strong { font-size: 22px; line-height: 1.2; color: var(--gold); }
.scoreboard .left { margin-top: 4px; }
.scoreboard b { font-size: 16px; }
.scoreboard progress { grid-column: 1 / -1; width: 100%; height: 4px; background: #fff4; }
.scoreboard progress::-webkit-progress-value { background: var(--gold); }
.scoreboard progress::-moz-progress-bar { background: var(--gold); }
.scoreboard progress::-webkit-progress-bar { background: none; }

.tools { grid-area: tools; display: flex; align-items: center; padding: 3px; pointer-events: auto; }
.tools button, .breathe button { color: white; }
.breathe { position: fixed; inset: auto 12px 40px auto; padding: 3px; }

/* If a finger here began to pan, the browser would cancel the one on the pool. */
main:not(.zoomed-in) .breathe { touch-action: none; }

dialog { background: #07294a; border-color: #1c5580; --border: #1c5580; }
dialog h2 { font: italic 20px/1.3 Georgia, serif; color: var(--gold); }
dialog li + li { margin-top: 6px; }

.stars { display: inline-flex; gap: 2px; color: #6f98b8; }
.stars .earned { color: var(--gold); }
.stars .earned svg { fill: currentColor; }
.trials li { margin: 0; flex-wrap: nowrap; }
.trials button { flex: none; width: 5.5em; padding-inline: 0; }
.trials small { white-space: normal; }
.result { text-align: center; }
#result { display: grid; justify-items: center; gap: 8px; }
#result > * { margin: 0; }
#result .stars svg { width: 36px; height: 36px; }
#result .played { font-size: 20px; }
.result footer { justify-content: center; }

.advice { grid-area: advice; justify-self: center; padding: 5px 14px; font-size: 14px; text-align: center; }
.advice.urgent { color: var(--gold); }
.ledger { inset: auto 12px 6px; text-align: center; font-size: 12px; color: #cfe9f5; text-shadow: 0 0 4px #021326, 0 0 2px #021326; }

@media (max-width: 540px), (max-width: 700px) and (min-height: 481px) {
  .sky { grid-template: "score tools" "advice advice" / 1fr auto; }
}

@media (max-width: 440px) {
  .sky { grid-template: "score tools" "advice tools" 1fr / 1fr auto; }
  .tools { flex-direction: column; }
  .advice { justify-self: start; padding: 4px 10px; font-size: 13px; }
  .trials li { display: grid; grid-template-columns: auto 1fr; gap: 2px 12px; padding-block: 8px; }
  .trials button { grid-row: span 2; }
  .trials .best, .trials small { font-size: 13px; }
}

/* A short window has little sky. */
@media (max-height: 480px) {
  .advice { padding: 2px 10px; font-size: 12px; line-height: 1.25; }
  .scoreboard h1 { font-size: 13px; }
}
