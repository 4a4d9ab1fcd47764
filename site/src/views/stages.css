.stages { display: grid; grid-template-columns: repeat(4, minmax(13rem, 1fr)); gap: 10px; overflow-x: auto }
section { display: flex; flex-direction: column; gap: 8px; padding: 10px; border-radius: 14px; background: color-mix(in srgb, var(--foreground) 5%, transparent) }
h2 { display: flex; align-items: baseline; justify-content: space-between; padding: 0 4px; font-size: 1.1rem }
h2 small { font: 0.8rem var(--font-sans); color: var(--muted-foreground) }
.cards { flex: 1; min-height: 8rem }
.deal { display: grid; justify-items: start; gap: 2px; min-width: 0; overflow-wrap: anywhere }
.joint { color: var(--joint); font-weight: 600 }
