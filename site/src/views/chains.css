.chain { overflow: hidden; isolation: isolate }
.chain > header { display: flex; flex-wrap: wrap; align-items: baseline; gap: 0 12px; padding: 14px 18px 6px }

.joint-flag {
  display: flex;
  align-items: center;
  gap: 10px;
  margin: 2px 18px 6px;
  padding: 8px 12px;
  border-radius: 8px;
  color: var(--joint);
  background: color-mix(in srgb, var(--joint) 10%, transparent);
}

.scroller { overflow: auto hidden }

.timeline {
  --heading: 15.5rem;
  --axis: 1.75rem;
  --row: 4.5rem;
  --above: 0px;
  position: relative;
  min-width: calc(var(--heading) + var(--days) * 11px);
  padding-top: var(--axis);
}

ol { margin: 0; padding: 0; list-style: none }
li { display: grid; grid-template-columns: var(--heading) 1fr; height: var(--row); margin: 0 }

.heading {
  position: sticky;
  left: 0;
  z-index: 3;
  display: grid;
  align-content: center;
  padding: 0 8px 0 18px;
  border: solid var(--border);
  border-width: 1px 1px 0 0;
  background: var(--sheet);
  line-height: 1.35;
}

.heading > :global(*) { overflow: hidden; text-overflow: ellipsis; white-space: nowrap }
.heading small { color: var(--muted-foreground); font-size: 0.75rem }
.progress { display: flex; align-items: center; gap: 2px }
.progress i { flex: none; width: 11px; height: 5px; border-radius: 2px; background: var(--border) }
.progress .reached { background: var(--money) }
.progress span { margin-left: 5px }

.calendar, .drawing { position: absolute; inset: 0 0 0 var(--heading); overflow: hidden; pointer-events: none }
.calendar * { position: absolute }
.calendar span { top: 4px; translate: -50%; font-size: 0.75rem; white-space: nowrap; color: var(--muted-foreground) }

.weekend, .holiday {
  inset-block: var(--axis) 0;
  width: calc(200% / var(--days));
  translate: -25%;
  background: color-mix(in srgb, var(--paper) 65%, transparent);
}

.holiday { width: calc(100% / var(--days)); translate: -50% }

.today { inset-block: var(--axis) 0; border-left: 1px solid var(--muted-foreground) }
.today span { top: calc(4px - var(--axis)); font-weight: 600; color: var(--foreground) }

.drawing { top: var(--axis); z-index: 1 }
.drawing svg { width: 100%; height: 100% }
.flow-line { fill: none; stroke: var(--money); stroke-width: 2.5; stroke-linejoin: round; vector-effect: non-scaling-stroke }
.flow-line.broken { stroke: var(--harm); stroke-dasharray: 4 4 }

.ring {
  position: absolute;
  top: calc(var(--from) * var(--row) + var(--above) / 2 + 10px);
  width: 5.6rem;
  height: calc(var(--rows) * var(--row) - var(--above) - 20px);
  translate: -50%;
  border: 2px solid var(--joint);
  border-radius: 24px;
  background: color-mix(in srgb, var(--joint) 10%, transparent);
}

/* On a phone each heading goes above its track, so that the calendar gets the whole width. */
@media (max-width: 640px) {
  .timeline { --heading: 0px; --above: 2.5rem; --row: 7rem; min-width: calc(var(--days) * 6px) }
  li { grid-template: var(--above) 1fr / minmax(0, 1fr) }

  .heading {
    grid-template-columns: auto auto;
    justify-content: space-between;
    justify-items: start;
    max-width: calc(100vw - 22px);
    padding-inline: 12px;
    border-right: 0;
    background: none;
  }

  .heading > :global(*) { max-width: 100%; background: var(--sheet) }
  .progress { grid-area: 1 / 2 }
  .ring { width: 3.9rem }
  .drawing { translate: 0 calc(var(--above) / 2) }
  .calendar > span:nth-of-type(odd) { display: none }
}
