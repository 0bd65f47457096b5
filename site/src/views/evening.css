.receipt { display: grid; gap: 10px }
ul { min-height: 130px; margin: 0; padding: 0; list-style: none }
li { display: flex; align-items: center; gap: 8px; margin: 0; padding: 2px 0; border-bottom: 1px dotted var(--rule); animation: arrive 0.3s }
li > span { flex: 1 }
em { color: var(--ember) }

@keyframes arrive { from { opacity: 0; translate: 0 6px } }
