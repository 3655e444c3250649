.picture {
  --wood: #e2b57c;
  position: relative;
  width: 100%;
  aspect-ratio: 4 / 3;
  border-radius: var(--radius);
  background: color-mix(in srgb, #dcb078 18%, var(--card));
}

.wood-box, .wood-side_table { --wood: #d39462 }
.wood-shelf, .wood-tote { --wood: #f0d19c }
.wood-board, .wood-frame { --wood: #bd8659 }

svg { position: absolute; inset: 12%; width: 76%; height: 76% }
polygon { stroke: #5b381c; stroke-width: 1px; stroke-linejoin: round; vector-effect: non-scaling-stroke }
.face-0 { fill: color-mix(in srgb, var(--wood), white 25%) }
.face-1 { fill: var(--wood) }
.face-2 { fill: color-mix(in srgb, var(--wood), #4a2508 28%) }
