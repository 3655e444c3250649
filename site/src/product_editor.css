.product-form { max-width: none }
.skill-choices { display: grid; grid-template-columns: repeat(auto-fill, minmax(13rem, 1fr)); gap: 0.6rem }
.drawing-choices { display: grid; grid-template-columns: repeat(auto-fill, minmax(7rem, 1fr)); gap: 0.75rem }
.drawing-choices label { display: flex; flex-wrap: wrap; align-items: center; gap: 0.4rem }
.drawing-choices label:has(:checked) :global(.picture) { outline: 2px solid var(--primary) }
