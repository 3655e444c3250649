.hero {
  display: grid;
  grid-template-columns: repeat(auto-fit, minmax(min(22rem, 100%), 1fr));
  align-items: center;
  gap: 1.5rem 4rem;
  padding: clamp(1.5rem, 4vw, 3rem);
  border-radius: calc(var(--radius) * 2);
  background: repeating-linear-gradient(178deg, #0000 0 22px, #ffffff07 22px 23px, #0000 23px 37px, #00000018 37px 39px), #46291a;
  color: #fbf1e2;
}

.hero h1 { font-size: clamp(1.8rem, 4vw, 2.7rem); line-height: 1.12 }
.hero p { font-size: 1.1rem; color: #ecd7ba }
.hero ol { display: grid; gap: 0.8rem; padding: 0; list-style: none }
.hero li { display: flex; align-items: center; gap: 0.8rem; margin: 0 }
.hero li :global(svg) { width: 1.4rem; height: 1.4rem; color: #f0b977 }

.whole-card::after { content: ""; position: absolute; inset: 0 }
.card:has(.whole-card):hover { border-color: var(--primary) }

.product { display: grid; grid-template-columns: repeat(auto-fit, minmax(min(20rem, 100%), 1fr)); align-items: start; gap: 2.5rem }
.product :global(.sign-in) { margin-inline: 0 }
