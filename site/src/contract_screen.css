.proposal { max-width: 38rem }
