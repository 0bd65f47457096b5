.masthead { display: flex; flex-wrap: wrap; align-items: center; gap: 8px 24px; margin-bottom: 12px }
h1 { margin-right: auto; font-size: 1.8rem; font-weight: 700; letter-spacing: -0.01em }
h1 em { color: var(--ember) }

.calendar, ol { display: flex; align-items: center; gap: 10px }
ol { gap: 0; margin: 0; padding: 3px; border-radius: 99px; background: #ebdab8; list-style: none }
li { margin: 0; padding: 2px 10px; border-radius: 99px; color: #684d31; font-size: 13px }
li[aria-current="date"] { background: var(--ink); color: var(--sheet) }

.goal { gap: 3px; width: 200px; font-size: 13px; font-weight: 400; white-space: nowrap }
progress { width: 100%; height: 8px; overflow: hidden; border-radius: 4px; background: #e3cfa8 }
progress::-webkit-progress-bar { height: 8px; background: none }

/* It has room for five digits, so that spending doesn't rewrap this row and move the shops. */
.purse { min-width: 4.2em; font-size: 1.4rem; text-align: center }

@media (max-width: 1240px) {
  .masthead { column-gap: 10px }
  h1 { font-size: 1.45rem }
  .goal { width: 180px }
}

@media (max-width: 600px) {
  .masthead { column-gap: 8px }
  .goal { flex: 1 0 160px; width: auto; font-size: 12px }
  .purse { font-size: 1.1rem }
}
