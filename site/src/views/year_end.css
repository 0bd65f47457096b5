.year-end { display: grid; gap: 14px; text-align: center }
h2 { font-size: 1.6rem }
