.door-row { position: relative; display: flex; height: 24px; margin-top: 6px }
button { flex: 1; min-width: 0; min-height: 0; padding: 0; border: 1px solid var(--soot); border-radius: 4px; background: #3b241c; opacity: 1 }
button:hover:enabled { background: #66473a }
button[aria-pressed="true"], button[aria-pressed="true"]:hover:enabled { background: #3a7ca0 }

.stolen {
  position: absolute;
  top: 50%;
  translate: -50% -50%;
  color: #c5e8fb;
  font-size: 10px;
  letter-spacing: -0.04em;
  pointer-events: none;
}
