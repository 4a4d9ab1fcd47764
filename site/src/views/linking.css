.terms { display: flex; flex-wrap: wrap; align-items: center; gap: 2px 14px; padding-left: 10px; border-left: 2px solid var(--money) }
.terms label { display: flex; align-items: center; gap: 5px; font-size: 0.8rem; font-weight: 400 }
.terms :global([inputmode]) { width: 7rem; min-height: 0; height: 1.8rem }

/* Unlink keeps its place beside the days to wire, and it's the notes on them that wrap. */
.last-line { display: flex; flex-basis: 100%; align-items: start; justify-content: space-between }
.last-line button { flex: none }
.wire { display: flex; flex-wrap: wrap; align-items: center; gap: 2px 14px }
.terms .wire :global(input) { width: 3.2rem }
.wire :global([role="alert"]) { flex-basis: auto; margin-top: 0.4em }

.suggestion { display: flex; align-items: center; justify-content: space-between; gap: 10px; padding: 8px 12px; border: 1px dashed var(--money); border-radius: 10px }
.suggestion button { flex: none }
