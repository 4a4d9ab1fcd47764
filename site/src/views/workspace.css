.workspace { display: grid; grid-template-columns: minmax(0, 1fr); align-items: start; gap: 16px }
main, aside { display: grid; grid-template-columns: minmax(0, 1fr); gap: 12px }
.switcher { display: flex; flex-wrap: wrap; align-items: center; justify-content: space-between; gap: 6px 16px }
.hint { display: flex; align-items: center; gap: 6px; color: var(--money); font-size: 0.85rem }
.screen { margin: 0; padding: 0 }

@media screen and (min-width: 1100px) {
  .workspace { grid-template-columns: minmax(0, 1fr) 23rem }
  aside { position: sticky; top: 12px; max-height: calc(100dvh - 24px); overflow-y: auto }
}
