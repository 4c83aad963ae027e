.card h3 { margin: 0; font: 600 1.5rem/1.2 var(--font-heading) }
.typed-dates { margin: 0 }
.columns { --column-width: 15rem; --gap: 1rem 2.5rem }
.totals { padding-top: 0.6rem; border-top: 4px solid var(--tint) }
h4 { margin: 0 0 0.3rem; font-size: 0.8rem; letter-spacing: 0.08em; text-transform: uppercase; color: var(--tint) }
dl { display: block; margin: 0 }
dl div { display: flex; justify-content: space-between; align-items: baseline; gap: 1rem }
dd { margin: 0; font: 600 1.2rem/1.5 var(--font-heading) }
.rules { max-width: 60rem; margin: 0; padding-inline-start: 1.1rem; font-size: 0.8rem }
