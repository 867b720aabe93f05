/* The message comes and goes as a price is typed, so its line is always there. */
.problem { grid-column: 1 / -1; min-height: 1.2em; margin-block: -3px; font-size: 0.85rem; line-height: 1.2 }
