.customer { overflow-wrap: anywhere }

/* A line down the side, with a peg at each event. */
.history { margin-inline-start: 0.4rem; padding: 0; border-inline-start: 2px solid var(--border); list-style: none }
.history li { position: relative; display: grid; gap: 0.15rem; margin: 0; padding: 0 0 1rem 1.25rem }
.history li:last-child { padding-bottom: 0 }
.history li::before { content: ""; position: absolute; inset: 0.4rem auto auto -6px; width: 10px; height: 10px; border-radius: 50%; background: var(--primary) }
