.top-bar {
  grid-area: top;
  display: flex;
  flex-wrap: wrap;
  align-items: center;
  gap: 6px 28px;
  padding: 7px 16px;
  border-bottom: 1px solid var(--border);
}

h1 { display: flex; align-items: center; gap: 8px; font-size: 1.65rem; white-space: nowrap }
h1 :global(svg) { color: var(--primary) }

.standing { display: flex; gap: 28px; margin: 0 0 0 auto }
.standing :global(div) { display: block }
.standing :global(dt) { color: var(--muted-foreground); font-size: 0.8rem; line-height: 1.2 }
.standing :global(dd) { margin: 0; font-size: 1.3rem; font-weight: 700; line-height: 1.2; font-variant-numeric: tabular-nums }
.tools { display: flex; gap: 2px }

@media (max-width: 1100px) {
  .top-bar, .standing { column-gap: 14px }
  h1 { font-size: 1.3rem }
}

@media (max-width: 900px), (max-height: 540px) {
  .top-bar { justify-content: space-between; column-gap: 0; padding: 6px 10px 0 }
  .standing { order: 1; width: 100%; justify-content: space-between }
  .top-bar :global([role=tablist]) { order: 2; width: 100% }
}
