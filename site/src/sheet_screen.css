li { flex-wrap: wrap }
li > div { flex-basis: 11rem }

/* An address is never cut short, since it's what tells two people apart. */
small { white-space: normal; overflow-wrap: anywhere }
