.page { display: grid; grid-template-columns: minmax(0, 1fr); gap: 14px; max-width: 100rem; margin: auto; padding: 16px 24px 7rem }
.top { display: flex; flex-wrap: wrap; align-items: center; gap: 8px 12px }
hgroup { display: block; flex: 1 0 auto }
h1 { font-size: 1.45rem; line-height: 1.1 }
hgroup p { margin: 0; font-size: 0.85rem }

@media (max-width: 640px) {
  .page { padding-inline: 10px }
}
