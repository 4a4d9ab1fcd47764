.deal-form { width: min(42rem, 100vw - 20px); max-width: none }
form { display: grid; gap: 12px; max-width: none }
.pair { display: grid; grid-template-columns: repeat(auto-fit, minmax(15rem, 1fr)); align-items: start; gap: 12px 20px }
.party { display: grid; gap: 10px; padding-top: 12px; border-top: 1px solid var(--border) }
.party p { display: flex; justify-content: space-between; padding: 8px 12px; border-radius: 8px; background: var(--paper) }
output { font-weight: 600 }
