.threshold, .limit { color: #58c4e6 }
.odds { display: grid }

/* The odds lie where the report's "On to" was, so one press too many does nothing. They reach 16px
   higher than it did, since a browser gives a finger's tap to a button that's any nearer. */
footer.season-start {
  grid-template-rows: auto minmax(calc(var(--main-button-height) + 16px), auto);
  align-items: center;
  gap: 0;
  padding-top: 5px;
}

h2 label { display: inline; font: inherit }
section :global(input[type=range]) { width: 100%; margin-block: -5px }

/* A slider that gets the focus scrolls out from under the desk's footer. */
@media (min-width: 901px) and (min-height: 541px) {
  section :global(input[type=range]) { scroll-margin-bottom: var(--footer-room) }
}
