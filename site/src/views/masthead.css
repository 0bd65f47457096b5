.masthead { display: flex; flex-wrap: wrap; align-items: center; gap: 8px 24px; margin-bottom: 12px }
h1 { margin-right: auto; font-size: 1.8rem; font-weight: 700; letter-spacing: -0.01em }
h1 em { color: var(--ember) }

.calendar, ol { display: flex; align-items: center; gap: 10px }
ol { gap: 0; margin: 0; padding: 3px; border-radius: 99px; background: #ebdab8; list-style: none }
li { margin: 0; padding: 2px 10px; border-radius: 99px; color: #684d31; font-size: 13px }
li[aria-current="date"] { background: var(--ink); color: var(--sheet) }

.goal { gap: 3px; width: 200px; font-size: 13px; font-weight: 400; white-space: nowrap }
progress { width: 100%; height: 8px; overflow: hidden; border-radius: 4px; background: #e3cfa8 }
progress::-webkit-progress-bar { height: 8px; background: none }
.purse { font-size: 1.4rem }

@media (max-width: 1240px) {
  .masthead { column-gap: 10px }
  h1 { font-size: 1.45rem }
}

@media (max-width: 600px) {
  .masthead { column-gap: 8px }
  .goal { flex: 1 0 165px; width: auto; font-size: 12px }
  .purse { font-size: 1.1rem }
}
