.storms { display: grid; gap: 5px; margin: 0; padding: 0; list-style: none }
.storms li {
  display: grid;
  grid-template-columns: 1fr auto;
  margin: 0;
  padding: 4px 10px;
  border-left: 4px solid;
  border-radius: 5px;
  background: var(--secondary);
  line-height: 1.35;
}
.storms li > :nth-child(even) { font-variant-numeric: tabular-nums; text-align: right }
.storms small { color: var(--muted-foreground) }
.verdict { font: italic 1.25rem/1.25 var(--font-heading) }
