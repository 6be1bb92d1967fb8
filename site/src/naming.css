.name { white-space: pre-wrap; overflow-wrap: anywhere }
.long { font-size: var(--long-name-size, 1em) }
