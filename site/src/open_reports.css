li { flex-wrap: wrap }
li > div { flex-basis: 18rem }
small { white-space: normal }
