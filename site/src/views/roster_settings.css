.fields { display: grid; grid-template-columns: repeat(auto-fit, minmax(8rem, 1fr)); align-items: end; gap: 0.75rem 1rem; max-width: 55rem }
input { min-width: 0 }
