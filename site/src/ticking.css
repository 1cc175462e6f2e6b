.bar { display: flex; align-items: center; justify-content: space-between; gap: 0.75rem; padding-inline: calc(0.75rem + 4px) 0.75rem }
.bar label { display: flex; align-items: center; gap: 0.75rem; min-height: 2.75rem; font-weight: 600 }

/* A thumb has the whole left end of the row to aim at. */
.tick { display: flex; align-items: center; align-self: stretch; margin: -0.625rem -0.75rem; padding: 0 0.75rem }
input { width: 1.5rem; height: 1.5rem; margin: 0 }
