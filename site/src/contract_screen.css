.proposal { max-width: 38rem }
h2 { margin: 0 }
