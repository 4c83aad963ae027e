nav { display: flex; flex-wrap: wrap; gap: 0.25rem 1.25rem }
footer { font-size: 0.8rem }
