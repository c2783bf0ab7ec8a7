@import "stet/look";

@palette { color: #1d4f91; gray: warm }

:root {
  --radius: 10px;
  --font-sign: "Highway Gothic", "Roboto Condensed", "Arial Narrow", "Liberation Sans Narrow", sans-serif;
  --paper: light-dark(#f4f1ea, #14120f);
  --panel: light-dark(#fff, #211e1a);
}

html, body { background: var(--paper) }
html { scroll-padding-bottom: 4.5rem }
:root:has(:modal) { overflow: hidden }

/* Each kind of answer has one color wherever it shows, and another for what's written on it. */
.tone-yes { --tone: #14733f; --on-tone: #fff }
.tone-pay { --tone: #1d5fb8; --on-tone: #fff }
.tone-move { --tone: #fbbf24; --on-tone: #221a02 }
.tone-no { --tone: #b8232a; --on-tone: #fff }
.tone-unsure { --tone: #5d6470; --on-tone: #fff }

.panel {
  display: flex;
  flex-direction: column;
  gap: .75rem;
  min-width: 0;
  padding: 1rem;
  border: 1px solid var(--border);
  border-radius: 14px;
  background: var(--panel);
}

.panel h2 { display: flex; align-items: center; gap: .5rem; margin: 0; font-size: 1rem }

.banner { display: flex; flex-wrap: wrap; grid-column: 1 / -1; align-items: center; gap: .5rem .75rem; padding: .6rem 1rem; border-radius: 14px }
.banner > p { flex: 1 1 14rem; margin: 0 }

.step {
  display: grid;
  flex: none;
  place-items: center;
  width: 1.5rem;
  height: 1.5rem;
  border-radius: 50%;
  background: var(--foreground);
  color: var(--panel);
  font-size: .8rem;
}

/* A choice is a label whose unseen radio button or checkbox covers it. */
.choice { position: relative; cursor: pointer }
.choice > input { position: absolute; inset: 0; z-index: 1; width: 100%; height: 100%; margin: 0; opacity: 0; cursor: pointer }
.choice:has(:focus-visible) { outline: 3px solid var(--ring); outline-offset: 3px }

.permit-visitor { --permit: #6b7280 }
.permit-commuter { --permit: #0f766e }
.permit-resident { --permit: #a3400b }
.permit-staff { --permit: #9d174d }
.permit-accessible { --permit: #1d5fb8 }
.permit-game_pass { --permit: #5b2a9d }
