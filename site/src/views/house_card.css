.pricing { display: grid; grid-template-columns: 7rem 1fr; align-items: center; gap: 6px 10px }
.pricing :global(input) { width: 100%; min-width: 0 }

/* There's always room for a fourth offer, so making one moves nothing under the pointer. */
.offers { display: grid; grid-template-rows: repeat(4, 24px); margin: 0 -7px; padding: 0; list-style: none }
.offers li {
  display: grid;
  grid-template-columns: 1fr auto 4rem;
  align-items: center;
  gap: 4px;
  margin: 0;
  padding: 0 7px;
  border-radius: 5px;
  color: var(--muted-foreground);
}
.offers small { color: inherit }
.offers b { font-variant-numeric: tabular-nums; text-align: right }
.offers .yours { color: var(--destructive) }
.offers .taken { background: var(--accent); color: var(--foreground) }
.offers .taken.yours { background: #f7b73326; color: var(--primary) }

.shutters { display: flex; align-items: center; justify-content: space-between; gap: 10px }
.shutters button { flex: none }
.back { display: inline-flex; align-items: center; gap: 4px; justify-self: start }
