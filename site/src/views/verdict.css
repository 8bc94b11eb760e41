.verdict { display: flex; flex-wrap: wrap; align-items: center; justify-content: space-between; gap: 1rem 2rem }
h2 { margin-bottom: 0.4rem; font-size: clamp(2.4rem, 5vw, 3.4rem); line-height: 1.1 }
.refusal { max-width: 40rem }
.refusal h2 { font-size: 2rem }
strong, .refusal h2, .little-roll.missed { color: var(--missed) }

.shelf { display: flex; flex-wrap: wrap; gap: 0.6rem }
.little-roll { position: relative; display: grid; gap: 0.3rem; color: var(--muted-foreground); font-size: 0.75rem; text-align: center }
.little-roll svg, .little-roll::after { width: 1.6rem; height: 6rem; border-radius: 50% / 0.25rem }

/* This shades the flat pattern into a cylinder, and gives it an open end. */
.little-roll::after {
  content: "";
  position: absolute;
  background:
    radial-gradient(closest-side, #6b6353 30%, #f4ecd9 40% 95%, transparent) top / 100% 0.5rem no-repeat,
    linear-gradient(90deg, #0006, #fff3 35%, transparent 60%, #0007);
}

.little-roll.missed { font-weight: 700 }
.little-roll.missed::after { outline: 2px solid; outline-offset: 2px }
