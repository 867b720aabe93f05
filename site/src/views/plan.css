.threshold, .limit { color: #58c4e6 }
.odds { display: grid }
h2 label { display: inline; font: inherit }
input[type=range] { width: 100%; margin-block: -5px }
