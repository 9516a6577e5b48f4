.me { flex-wrap: nowrap }
.me a { display: flex; align-items: center; gap: .6rem; min-width: 0; color: inherit; text-decoration: none; line-height: 1.25 }
.me span { overflow: hidden; text-overflow: ellipsis; white-space: nowrap }
.me small { display: block; color: var(--muted-foreground) }
