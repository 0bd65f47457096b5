.terms { margin-bottom: 8px; color: var(--faded-ink); font-size: 13px }
header { display: flex; align-items: center; gap: 8px }
h3 { margin-right: auto }

/* The jars and the count each have room for two lines, so that a sack never moves its own button. */
.jars { display: flex; flex-wrap: wrap; gap: 2px; min-height: 30px }
footer { min-height: 32px }
small { line-height: 16px; text-wrap: balance }

i { width: 10px; height: 14px; border: 1px dashed var(--ember); border-radius: 2px 2px 4px 4px }
i.full { border: 1px solid #a8854f; background: #f3dfb2 }
i.full.needed { background: #d59a45 }
