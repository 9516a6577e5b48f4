/* The queue's marks have this gap too. Their row isn't used, as it would rearrange a phone's cards. */
.badge { margin-inline-start: .75rem }
