h3 { margin: 0 0 .4rem }
p, ol { margin: 0 }
