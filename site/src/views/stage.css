.stage { display: grid; grid-template-columns: minmax(0, 1fr) 21.5rem; border-radius: 1rem; background: var(--night); color: white }
.charts { min-width: 0; padding: 1.1rem 1.25rem }
aside { display: grid; align-content: start; gap: 0.7rem; padding: 1.1rem 1.25rem; border-left: 1px solid var(--night-line) }
.plot { --gutter: 3.4rem; position: relative; margin-left: var(--gutter) }

.switch, .pair, .singles { display: flex; flex-wrap: wrap; align-items: center }
.switch { gap: 0.5rem 1rem }
.pair { padding: 3px; border-radius: 2rem; background: #ffffff17 }
.singles { font-size: 0.85rem }
.singles span { margin-inline-end: 0.4rem; color: var(--night-text) }

.switch button { display: flex; align-items: center; gap: 0.45rem; padding: 0.35rem 0.65rem; border-radius: 2rem }
.pair button { padding: 0.45rem 1rem; font-weight: 600 }
.switch button:hover { background: #ffffff1f }
.switch button[aria-pressed="true"] { background: #f7f3ea; color: var(--night) }

.finding { max-width: none; margin: 0.8rem 0 0.4rem; color: var(--night-text) }
.finding strong { color: white }
.caption { max-width: none; margin: 0.6rem 0 0; font-size: 0.8rem; color: var(--night-text) }

@media (width < 64rem) {
  .stage { grid-template-columns: minmax(0, 1fr) }
  aside { border-left: 0; border-top: 1px solid var(--night-line) }
}

@media (width < 44rem) {
  .charts, aside { padding-inline: 0.75rem }
  .singles span { display: none }
}
