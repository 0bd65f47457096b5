.help { width: 38rem }
h2 { outline: none; font-size: 1.5rem }
p { margin-top: 10px; color: var(--ink) }
b { color: var(--ember) }
footer { display: flex; justify-content: space-between; margin-top: 16px }
