nav { display: flex; gap: 1.25rem }
footer { font-size: 0.8rem }
