.street h3 { margin-bottom: 4px; font-size: 1.1rem }
.street small { font: 0.85rem var(--font-sans) }
.lots { display: flex; align-items: center; gap: 3px }

/* A button keeps its size with or without a forecast, so a press moves nothing under the pointer. */
.street-buttons { display: grid; grid-template-columns: 1fr 1fr; gap: 6px; margin-top: 5px }
.street-buttons button { display: grid; place-content: center; gap: 0; height: 40px; padding: 0; line-height: 1.2 }
.foretold:not(.danger) { color: var(--muted-foreground) }

.lot {
  width: 25px;
  height: 27px;
  border-radius: 12px 12px 3px 3px;
  background: var(--accent);
  font-weight: 600;
  text-align: center;
}
.lot:hover { box-shadow: 0 0 0 2px white }
.lot.customer { background: var(--primary); color: var(--primary-foreground) }
.lot.refused { background: #a52a33 }
