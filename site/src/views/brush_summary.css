.title { display: flex; align-items: center; justify-content: space-between; gap: 0.5rem; min-height: 2.2rem }
.summary h2 { font-size: 1.15rem; line-height: 1.1 }
.detail { min-height: 3.3rem }
p, dt { margin: 0; font-size: 0.8rem; font-weight: 400; color: var(--night-text) }
dl { display: grid; grid-template-columns: 1fr 1fr; gap: 0.5rem; margin: 0.3rem 0 0 }
dl div { display: flex; flex-direction: column-reverse }
dd { margin: 0; font-size: 1.6rem; font-weight: 600; line-height: 1.15; font-variant-numeric: tabular-nums }
