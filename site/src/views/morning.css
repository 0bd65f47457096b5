.feeding, .estimate { display: grid; gap: 8px }
header, .bundles, .order { display: flex; align-items: center; justify-content: space-between; gap: 10px }
.dawn-heat { color: var(--ember); font-size: 1.1rem }
.segmented { display: flex; width: 100%; background: #f1e3c6 }
.segmented button { flex: auto; gap: 5px; padding-inline: 4px; font-size: 13px }
.bundles input { flex: 1; min-width: 0 }
.bundles span { font-size: 13px; white-space: nowrap }

.order { padding-block: 8px; border-style: dashed; border-color: #c4a66f; font-size: 13px }
.order p { flex: 1 }
.order.filled { border: 1px solid #9dbb7f; background: #f1f6df }
.order.filled strong { color: var(--leaf) }
.short { color: var(--ember); font-size: 13px }

/* Above the shops, the "coins short" line always has room for two lines, so that it never moves a sack. See still_page.stet. */
@media (max-width: 1020px) {
  .estimate { grid-template-rows: auto minmax(32px, auto) auto; gap: 2px }
  .short { align-self: center; line-height: 16px }
  .next-step { grid-row: 3 }
}
