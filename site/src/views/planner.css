.controls, .stepper, .jumps { display: flex; flex-wrap: wrap; align-items: end }
.controls { gap: 0.75rem 1.5rem }
.stepper, .jumps { gap: 0.35rem }
.jumps { margin-inline-start: auto }
label { width: 10rem }
.card h3 { margin: 0.5rem 0 0; font: 600 1.5rem/1.2 var(--font-heading) }
h3 small { margin-inline-start: 0.4rem; font: 400 0.95rem var(--font-sans); white-space: nowrap }
