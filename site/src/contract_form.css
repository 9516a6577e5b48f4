.contract { max-width: 38rem }
fieldset + fieldset { padding-top: 1rem; border-top: 1px solid var(--border) }
legend { float: left; font-weight: 650 }
.weekdays { --gap: .5rem 1.25rem }
