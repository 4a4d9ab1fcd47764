.what-if { display: grid; gap: 10px; padding: 14px 18px }
header { display: flex; align-items: center; gap: 12px; white-space: nowrap }
select { flex: 1; min-width: 0; width: 0; font-weight: 600 }

.control { display: grid; grid-template-columns: 1fr auto; align-items: center; gap: 2px 8px }
.control > :is(small, [type="range"]) { grid-column: 1 / -1; width: 100% }
.control small { color: var(--muted-foreground) }
.control .input { width: 8.5rem }
.control .input :global(input) { text-align: end }
output { font-weight: 600; font-variant-numeric: tabular-nums }

.trial-bar {
  position: fixed;
  inset: auto 12px 14px;
  z-index: 10;
  display: flex;
  flex-wrap: wrap;
  align-items: center;
  justify-content: end;
  gap: 8px;
  max-width: 46rem;
  margin: auto;
  padding: 10px 12px 10px 18px;
  border: 2px solid var(--caution);
  border-radius: 14px;
  background: color-mix(in srgb, orange 12%, var(--sheet));
  box-shadow: 0 10px 30px #0003;
}

.trial-bar > div { display: grid; flex: 1 1 18rem }
.trial-bar small { max-height: 4.5em; overflow-y: auto }

/* The bar keeps clear of the side panel. */
@media (min-width: 1100px) {
  .trial-bar { right: 26rem }
}
