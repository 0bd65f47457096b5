.year-end { display: grid; gap: 14px; text-align: center }
h2 { font-size: 1.6rem }
.portrait { width: 100%; height: auto; border-radius: 12px; background: radial-gradient(at 50% 100%, #a63d17, var(--soot) 75%) }
