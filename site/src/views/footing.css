.strut { position: absolute; width: 1px; height: 100dvh; overflow-anchor: none; pointer-events: none }
