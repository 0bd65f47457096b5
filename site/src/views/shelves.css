.shelves { position: relative; outline: none }

.lane {
  position: relative;
  border-bottom: 3px solid #6e4634;
  background: linear-gradient(to right, #ffffff12 1px, transparent 0) 0 0 / calc(100% / 12) 100% #1c0f0c;
  cursor: copy;
}

.lane > * { pointer-events: none }
.lane .row-label { min-height: 24px; padding: 0; border: 0; border-radius: 4px; background: none; font-weight: 400; opacity: 1; pointer-events: auto }
.row-label:focus-visible { outline: 3px solid #8fd3ff }
.lane.in-loft { border-color: #55707d; background-color: #1a1b20 }
.locked .lane { pointer-events: none }
.right-heat { position: absolute; inset-block: 0 -3px; border-bottom: 3px solid var(--food); background: color-mix(in srgb, var(--food) 16%, transparent) }

.tray, .proposal {
  position: absolute;
  height: 38px;
  min-width: 0;
  min-height: 0;
  margin-top: 3px;
  padding: 0;
  border: 1px solid var(--soot);
  border-radius: 8px 8px 3px 3px;
}

.tray { background: var(--food); color: #4a2408; box-shadow: inset 0 -3px #0002 }
.tray.in-batch { z-index: 1; outline: 2px dashed #fff; outline-offset: 0 }
.tray[aria-pressed="true"] { z-index: 1; outline: 2px solid #fff; outline-offset: 0 }
.tray:focus-visible { z-index: 1; outline: 3px solid #8fd3ff }
.tray.surplus { background-image: repeating-linear-gradient(135deg, #0000 0 5px, #0003 5px 8px) }
.tray.grade-good, .tray.grade-fair { box-shadow: inset 0 0 0 2px #d8491c; color: #8f1d05 }
.tray.grade-ruined { background: #51302b; box-shadow: inset 0 0 0 2px #ff6a4d; color: #ffb4a3 }
.proposal { border: 1.5px dashed var(--food); background: #271612bb; color: var(--food) }

.face { display: flex; align-items: center; justify-content: center; gap: 4px; height: 100%; font-size: 12px; line-height: 1 }
.face.stacked { flex-direction: column; gap: 0; font-size: 9px; letter-spacing: -0.08em }

.shelves:not(.locked) .tray { cursor: grab; touch-action: none }

/* This is the handle that changes how long a tray stays in. */
.shelves:not(.locked) .tray::after {
  position: absolute;
  inset: 0 0 0 auto;
  width: min(10px, 33%);
  background: linear-gradient(#0004, #0004) 70% 40% / 2px 12px no-repeat;
  content: "";
  cursor: ew-resize;
}
