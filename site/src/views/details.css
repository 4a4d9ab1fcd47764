.details { width: min(31rem, 100vw); max-width: none }
.body { display: grid; grid-template-columns: minmax(0, 1fr); gap: 14px; overflow-wrap: anywhere }
header { display: flex; align-items: center; justify-content: space-between; margin-bottom: -12px }
h2 { font-size: 1.5rem }
.dates { display: flex; flex-wrap: wrap; gap: 6px 22px; margin: 0 }
dt { color: var(--muted-foreground); font-size: 0.75rem }
dd { margin: 0; font-weight: 600 }
