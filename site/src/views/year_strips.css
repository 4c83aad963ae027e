.years { display: grid; gap: 0.4rem }
.line { display: grid; grid-template-columns: 2.6rem minmax(0, 1fr) 12rem; align-items: center; gap: 0 0.9rem }
.months, input { grid-column: 2 }
input { width: calc(100% + 14px); max-width: none; margin-inline: -7px }
h3 { margin: 0; font: 600 1.15rem var(--font-heading) }

.months { display: grid; grid-template-columns: repeat(12, minmax(0, 1fr)); font-size: 0.7rem; text-align: center; color: var(--muted-foreground) }
.marked { font-weight: 600; color: var(--primary-text) }
.short { display: none }

svg { width: 100%; height: 3.6rem; box-shadow: 0 1px var(--border); cursor: col-resize; touch-action: pan-y }
.season { fill: light-dark(#e0a52e2e, #ffffff0f) }
.bars { stroke: light-dark(#5564a0, #8fa0d8); stroke-width: 0.8 }
.cursor { stroke: var(--foreground); stroke-width: 1.5; vector-effect: non-scaling-stroke }
.reading { display: grid; margin: 0 }
.reading b { font-size: 1.15rem }
small { color: var(--muted-foreground) }

@media (width < 76rem) {
  .long { display: none }
  .short { display: inline }
}

@media (width < 44rem) {
  .line { grid-template-columns: 2.6rem 1fr }
  .months, input, svg, h3 { grid-column: 1 / -1 }
  .months, svg { order: 1 }
  .months { font-size: 0.6rem }
  .reading { min-height: 2.9rem; align-content: center; text-align: end }
}
