.track { position: relative; overflow: clip; border-top: 1px solid var(--border); font-size: 0.75rem; white-space: nowrap; container-type: inline-size }
.track > * { position: absolute }

/* Each of these stands on its day, and has this much of the track on either side for its words. */
.place, .deadline, .gap {
  --room-before: calc(var(--at) * 1cqw);
  --room-after: calc(100cqw - var(--room-before));
  left: var(--room-before);
}

.caption { display: flex; align-items: center; gap: 3px; width: max-content; padding-inline: 3px }

.place { top: 50%; z-index: 2; translate: clamp(-1 * var(--room-before), -50%, var(--room-after) - 100%) -50%; color: var(--tone) }
.success { --tone: var(--money) }
.warning { --tone: var(--caution) }
.danger { --tone: var(--harm) }

/* A note wraps in the room to the right of its marker, or goes on the left if there's too little. */
.beside {
  --clearance: 3.1rem;
  inset: 50% 2px auto calc(var(--at) * 1% + var(--clearance));
  z-index: 2;
  translate: 0 -50%;
  color: var(--tone);
  line-height: 1.15;
  white-space: normal;
  pointer-events: none;
}

.beside.flipped { left: 2px; right: calc(100% - var(--at) * 1% + var(--clearance)); text-align: right }
.note { border-radius: 3px; background: color-mix(in srgb, var(--sheet) 88%, transparent) }

.slip { top: 50%; height: 12px; translate: 0 -50%; background: color-mix(in srgb, orange 28%, transparent) }

.origin {
  top: 50%;
  width: 12px;
  height: 12px;
  translate: -50% -50%;
  border: 2px solid var(--caution);
  border-radius: 50%;
  background: var(--sheet);
}

.deadline {
  inset-block: 3px 50%;
  z-index: 2;
  width: 0;
  border-left: 1.5px solid;
  color: var(--muted-foreground);
  font-size: 0.7rem;
  line-height: 1.2;
}

/* The large factor makes this all or nothing: words that don't fit after the pole go before it. */
.deadline .caption {
  translate: clamp(-100% - 2px, (var(--room-after) - 100% - 2px) * 1000, 0px);
  border-radius: 3px;
  background: var(--sheet);
}

.deadline.missed { color: var(--harm); font-weight: 600 }

.gap {
  bottom: 2px;
  z-index: 2;
  border-radius: 4px;
  background: color-mix(in srgb, var(--harm) 15%, var(--sheet));
  color: var(--harm);
  font-size: 0.7rem;
  font-weight: 600;
}

.gap .caption { translate: min(0px, var(--room-after) - 100%) }

.track :global(svg) { flex: none; width: 12px; height: 12px }

@media (max-width: 640px) {
  .track { border-top: 0 }
  .beside { --clearance: 2.1rem; font-size: 0.68rem }
}
