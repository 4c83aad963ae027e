.tinted { font-weight: 600; color: var(--tint) }
p { flex: 1 1 18rem; margin: 0; font-size: 0.8rem }
