.what-if-bar {
  position: fixed;
  inset: auto 12px 14px;
  z-index: 10;
  display: flex;
  flex-wrap: wrap;
  align-items: center;
  justify-content: end;
  gap: 8px;
  max-width: 46rem;
  margin: auto;
  padding: 10px 12px 10px 18px;
  border: 2px solid var(--caution);
  border-radius: 14px;
  background: color-mix(in srgb, orange 12%, var(--sheet));
  box-shadow: 0 10px 30px #0003;
}

.what-if-bar > div { display: grid; flex: 1 1 18rem }
.what-if-bar small { max-height: 4.5em; overflow-y: auto }

/* The bar keeps clear of the side panel. */
@media (min-width: 1100px) {
  .what-if-bar { right: 26rem }
}
