.chart { position: relative }
.chart canvas { cursor: pointer }
.chart p { position: absolute; inset: 0; display: grid; place-items: center; padding: 0 15% 13% 25%; text-align: center }

.tiles { display: grid; grid-template-columns: repeat(3, 1fr); gap: 6px }
.tiles :global(div) { display: block; padding: 5px 9px; border-radius: 7px; background: var(--secondary) }
.tiles :global(dt) { color: var(--muted-foreground); font-size: 0.82rem }
.tiles :global(dd) { margin: 0; font-size: 1.2rem; font-weight: 700; line-height: 1.2 }
