.card > .availability { margin-top: auto; padding-top: 0.5rem; font-size: 0.9rem }
.availability p { margin: 0 }
.card > .availability + footer { margin-top: 0 }
