ul { display: grid; gap: 5px; margin: 0; padding-left: 1.1rem }
li { margin: 0 }

/* This card can't be closed, so in a short window its news scrolls, above the islands' signs. */
@media (min-width: 901px) and (min-height: 541px) {
  .map-card.briefing { grid-template-rows: auto auto minmax(0, 1fr); max-height: 65% }
  ul { overflow-y: auto }
}
