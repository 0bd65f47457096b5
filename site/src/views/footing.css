.strut { position: absolute; top: 0; width: 1px; overflow-anchor: none; pointer-events: none }
