.absence { --gap: .25rem .75rem }
