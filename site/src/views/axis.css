.hours { position: relative; height: 24px; color: var(--ash); font-size: 11px }
.hours span { position: absolute; top: 4px; translate: -50% }
