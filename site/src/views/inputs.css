.checked { display: contents }

/* The message takes a whole line, whether its field is in a grid or in a row that wraps. */
small { display: none; grid-column: 1 / -1; flex-basis: 100%; margin-top: 3px; color: var(--harm) }

/* A required field is invalid while it's blank too, which isn't a mistake until it's left so. */
.checked:has(:global([aria-invalid="true"]), :global(:user-invalid), :global(:invalid:not(:placeholder-shown))) {
  --input: var(--harm);
  --ring: var(--harm);

  & small { display: block }
}
