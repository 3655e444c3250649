.count { margin-inline-start: 0.25rem; font-family: var(--font-sans); font-weight: 400 }
.customer { max-width: 28rem; white-space: pre-line; overflow-wrap: anywhere }
.customer small { display: block }
