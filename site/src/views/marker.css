.marker {
  display: flex;
  align-items: center;
  justify-content: center;
  min-width: 4rem;
  height: 1.7rem;
  gap: 1px;
  padding: 0 8px 0 4px;
  border: 2px solid var(--tone);
  border-radius: 1rem;
  background: var(--sheet);
  color: inherit;
  font-size: inherit;
  font-weight: 600;
}

.marker.closed { background: var(--tone); color: var(--sheet) }
.marker.stalled { border-style: dashed; padding-left: 8px }

button.marker { cursor: grab; touch-action: none; user-select: none }
.marker.chosen, button.marker:hover { box-shadow: 0 0 0 4px color-mix(in srgb, var(--tone) 22%, transparent) }
.marker.held { cursor: grabbing; scale: 1.08 }

@media (max-width: 640px) {
  .marker { min-width: 0; padding-inline: 4px }
  .marker :global(svg) { display: none }
}
