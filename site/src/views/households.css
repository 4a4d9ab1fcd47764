.totals { display: grid; grid-template-columns: repeat(auto-fit, minmax(10rem, 1fr)); gap: 10px; margin: 0 }
.totals > div { padding: 9px 16px }
dt { display: flex; align-items: center; gap: 6px; color: var(--muted-foreground); font-size: 0.8rem }
dd { margin: 0; font-size: 1.25rem; font-weight: 600; font-variant-numeric: tabular-nums; overflow-wrap: anywhere }
.bad dd { color: var(--harm) }
.joint dd { color: var(--joint) }

.households { display: grid; gap: 10px; padding: 14px 18px; overflow-wrap: anywhere }
article { padding-top: 9px; border-top: 1px solid var(--border) }
h3 { font-size: 0.9rem }
ul { margin: 0; padding: 0; list-style: none }
li { display: flex; align-items: start; gap: 8px; margin: 4px 0 0; color: var(--harm); font-size: 0.82rem }
li > :global(svg) { flex: none; margin-top: 3px }
li p { flex: 1; color: var(--muted-foreground) }
li strong { color: var(--harm) }
