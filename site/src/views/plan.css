.threshold, .limit { color: #58c4e6 }
.odds { display: grid }
h2 label { display: inline; font: inherit }
input[type=range] { width: 100%; margin-block: -5px }

/* A slider that gets the focus scrolls out from under the desk's footer. */
@media (min-width: 901px) and (min-height: 541px) {
  input[type=range] { scroll-margin-bottom: 8rem }
}
