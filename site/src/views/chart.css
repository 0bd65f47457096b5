/* The sizes that the label and the marks are placed by come from chart_sizes.stet, as variables. */
.chart { position: relative; height: clamp(var(--least-height), 28vh, 300px) }
.plot { display: block; width: 100%; height: 100%; overflow: visible }
.plot path, .plot polyline { fill: none; vector-effect: non-scaling-stroke; stroke-linejoin: round }
.grid { stroke: #ffffff12 }
.curve { stroke: #ffe2a0; stroke-width: 2.5 }
.loft-curve { stroke: #b5e2f5; stroke-width: 1.5 }
.glow { stroke: #ffb38a; stroke-dasharray: 2 4 }

.chart > span, .degrees { position: absolute; font-size: 11px; white-space: nowrap }
.degrees { right: calc(100% + 15px); translate: 0 50%; color: var(--ash) }
.note { left: 8px }
.glow-note { translate: 0 100%; color: #ffd3ba }
.loft-note { color: #e2f5fd }

.landmark { display: flex; translate: var(--mark-shift); filter: drop-shadow(0 1px 2px #0009) }

.band {
  position: absolute;
  inset-inline: 0;
  /* Its edges aren't borders, since the label is placed by shares of its whole height. */
  --edge: color-mix(in srgb, var(--food) 55%, transparent);
  box-shadow: inset 0 1px var(--edge), inset 0 -1px var(--edge);
  background: color-mix(in srgb, var(--food) 13%, transparent);
  color: var(--food);
  font-size: 12px;
  transition: bottom 0.2s, height 0.2s;
}

/* This is the label. With its font and padding, it has to stay within widest_label_pixels. */
.band span { position: absolute; z-index: 1; right: var(--label-inset); padding: 0 8px; border-radius: 9px; translate: 0 50%; background: #271612e0; line-height: var(--label-height) }

.dot { width: var(--dot-size); height: var(--dot-size); border: 2px solid var(--soot); border-radius: 50%; translate: -50% 50%; background: #fff; box-shadow: 0 0 0 var(--dot-ring) #fff }
.dot.outside { background: #ff5333; box-shadow: 0 0 0 var(--dot-ring) #ff5333 }
