.statement { display: grid; grid-template-columns: minmax(0, 1fr); gap: 5px; padding: 12px 14px; border-radius: 10px; background: var(--paper) }
h3 { display: grid; font-size: 1rem }
h3 small { color: var(--muted-foreground); font-size: 0.7rem; letter-spacing: 0.06em; text-transform: uppercase }
.line { display: flex; justify-content: space-between; gap: 12px }
.number { white-space: nowrap }
.total { padding-top: 5px; border-top: 1px solid var(--border); font-weight: 600 }
.short { color: var(--harm) }
