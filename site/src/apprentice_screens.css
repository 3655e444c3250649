.records { grid-template-columns: repeat(auto-fill, minmax(min(20rem, 100%), 1fr)) }
.records > .card { gap: 0.8rem }
