.chart { position: relative; height: clamp(190px, 28vh, 300px) }
.plot { display: block; width: 100%; height: 100%; overflow: visible }
.plot path, .plot polyline { fill: none; vector-effect: non-scaling-stroke; stroke-linejoin: round }
.grid { stroke: #ffffff12 }
.curve { stroke: #ffe2a0; stroke-width: 2.5 }
.loft-curve { stroke: #b5e2f5; stroke-width: 1.5 }
.glow { stroke: #ffb38a; stroke-dasharray: 2 4 }

.chart > span, .degrees { position: absolute; font-size: 11px; white-space: nowrap }
.degrees { right: calc(100% + 15px); translate: 0 50%; color: var(--ash) }
.note { left: 8px }
.glow-note { translate: 0 100%; color: #ffd3ba }
.loft-note { color: #e2f5fd }

/* marks.stet keeps these clear of each other, and relies on their size. */
.landmark { display: flex; translate: -15% -3px; filter: drop-shadow(0 1px 2px #0009) }

.band {
  position: absolute;
  inset-inline: 0;
  /* Its edges aren't borders, since the label is placed by shares of its whole height. */
  --edge: color-mix(in srgb, var(--food) 55%, transparent);
  box-shadow: inset 0 1px var(--edge), inset 0 -1px var(--edge);
  background: color-mix(in srgb, var(--food) 13%, transparent);
  color: var(--food);
  font-size: 12px;
  transition: bottom 0.2s, height 0.2s;
}

/* label.stet keeps this clear of the dots and the marks, and relies on the sizes of all three. */
.band span { position: absolute; z-index: 1; right: 36px; padding: 0 8px; border-radius: 9px; translate: 0 50%; background: #271612e0; line-height: 18px }

.dot { width: 9px; height: 9px; border: 2px solid var(--soot); border-radius: 50%; translate: -50% 50%; background: #fff; box-shadow: 0 0 0 1px #fff }
.dot.outside { background: #ff5333; box-shadow: 0 0 0 1px #ff5333 }
