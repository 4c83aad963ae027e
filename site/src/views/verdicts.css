.columns { --column-width: 17rem; --gap: 1rem; align-items: stretch }
.card { border-top: 4px solid var(--tint) }
h3 { margin: 0; font-size: 0.8rem; letter-spacing: 0.08em; text-transform: uppercase; color: var(--tint) }
.verdict { margin: 0.1rem 0 0.7rem; font: 600 1.5rem/1.2 var(--font-heading) }

.score { display: grid; grid-template-columns: 5.2rem 1fr 2.6rem; align-items: center; gap: 0.5rem; padding-block: 0.15rem }
.score b { text-align: end }
.track { border-radius: 1rem; background: var(--muted) }
.track span { display: block; height: 0.6rem; border-radius: 1rem; background: #8a8a9280 }
.won .track span { background: var(--tint) }

.window { margin: 0.3rem 0 0; font-size: 0.8rem }
.lead { margin: 0.9rem 0 0.5rem; font-size: 0.8rem }
.peaks { display: flex; flex-wrap: wrap; gap: 0.35rem }

.peaks button {
  display: flex;
  align-items: center;
  gap: 0.3rem;
  padding: 0.2rem 0.55rem;
  border: 1px solid var(--border);
  border-radius: 1rem;
  font-size: 0.76rem;
}

.peaks .by-prayer { border-color: transparent; background: color-mix(in srgb, var(--tint) 14%, transparent) }
.peaks button:hover { border-color: var(--tint) }
