.map { position: relative; height: 100%; overflow: clip; background: #092a40 }
canvas { position: absolute; inset: 0; width: 100%; height: 100%; touch-action: none }
canvas.pointing { cursor: pointer }
canvas:focus-visible { outline: 2px solid var(--primary); outline-offset: -2px }

.sign {
  position: absolute;
  translate: -50% -40%;
  padding: 2px 11px;
  border-radius: 1rem;
  background: #08202fd9;
  color: #dcecf2;
  font: italic 600 1rem/1.4 var(--font-heading);
  white-space: nowrap;
}
.sign.open { background: var(--primary); color: var(--primary-foreground) }
.sign:hover, .sign[aria-pressed=true] { box-shadow: 0 0 0 2px white }

/* The signs lie above the clouds, so they fade while a storm goes by. */
.sign { transition: opacity 0.4s }
.stormy .sign { opacity: 0.3 }

@media (max-width: 900px), (max-height: 540px) {
  /* All of it fits above the desk's footer, with a pixel at each end for a scroll that's rounded. */
  .map { width: 100%; height: auto; max-height: min(70svh, 100svh - var(--footer-room) - 2px); aspect-ratio: 6 / 5.2; scroll-margin-block: 1px }
  .sign { translate: -50% -20%; min-height: 0; padding: 0 7px; font-size: 0.72rem }
}
