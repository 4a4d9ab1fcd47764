.what-if { display: grid; gap: 10px; padding: 14px 18px }
header { display: flex; align-items: center; gap: 12px; white-space: nowrap }
select { flex: 1; min-width: 0; width: 0; font-weight: 600 }

.control { display: grid; grid-template-columns: 1fr auto; align-items: center; gap: 2px 8px }
.control > :is(small, [type="range"]) { grid-column: 1 / -1; width: 100% }
.control small { color: var(--muted-foreground) }
.control .input { width: 8.5rem }
.control .input :global(input) { text-align: end }
output { font-weight: 600; font-variant-numeric: tabular-nums }
