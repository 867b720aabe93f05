.help { width: min(56rem, 100vw - 2rem); max-width: none }
.topics { display: grid; grid-template-columns: repeat(auto-fit, minmax(15rem, 1fr)); gap: 14px 28px; margin: 14px 0 }
.topics > :last-child { grid-column: 1 / -1 }
h2 { font-size: 1.5rem; outline: none }
h3 { color: var(--primary); font-size: 1.15rem }
.hint { margin-top: 8px }
