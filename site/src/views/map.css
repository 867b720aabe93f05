.map { position: relative; height: 100%; overflow: clip; background: #092a40 }
canvas { position: absolute; inset: 0; width: 100%; height: 100%; touch-action: none }
canvas.pointing { cursor: pointer }

.sign {
  position: absolute;
  translate: -50% -40%;
  padding: 2px 11px;
  border-radius: 1rem;
  background: #08202fd9;
  color: #dcecf2;
  font: italic 600 1rem/1.4 var(--font-heading);
  white-space: nowrap;
}
.sign.open { background: var(--primary); color: var(--primary-foreground) }
.sign:hover, .sign[aria-pressed=true] { box-shadow: 0 0 0 2px white }
