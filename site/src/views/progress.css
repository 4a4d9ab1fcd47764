.segmented { display: flex; width: 100% }
.segmented button { flex: 1 1 auto; padding-inline: 6px; white-space: nowrap }
