.door-row { position: relative; display: flex; height: 32px; margin-top: 6px }
button { flex: 1; min-width: 0; min-height: 0; padding: 0; border: 1px solid var(--soot); border-radius: 4px; background: #3b241c; opacity: 1 }
button:hover:enabled { background: #66473a }
button[aria-pressed="true"], button[aria-pressed="true"]:hover:enabled { background: #3a7ca0 }

.stolen {
  position: absolute;
  top: 27%;
  translate: -50% -50%;
  color: #c5e8fb;
  font-size: 10px;
  line-height: 1;
  letter-spacing: -0.04em;
  pointer-events: none;
}

/* A figure can be wider than its quarter, but not than two, so every other one goes on a lower line. */
.stolen.lower { top: 73% }
