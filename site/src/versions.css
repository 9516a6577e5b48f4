.term { margin: 0 }
small { white-space: normal }
