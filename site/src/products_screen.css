.availability { margin-top: auto; padding-top: 0.5rem; font-size: 0.9rem }
.card .availability + footer { margin-top: 0 }
