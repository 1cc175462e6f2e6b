.board {
  display: grid;
  grid-template-columns: minmax(0, 1fr);
  align-content: start;
  gap: clamp(1rem, 2vw, 2rem);
  width: 100%;
  max-width: 120rem;
  margin-inline: auto;
  padding: clamp(1rem, 2vw, 2rem) clamp(1rem, 3vw, 3rem) 3rem;
}

.board :global(p) { margin: 0 }

header { display: flex; flex-wrap: wrap; align-items: baseline; gap: 0.125rem 0.75rem; font-size: clamp(0.875rem, 1.05vw, 1.375rem) }
header h1 { margin: 0; font-size: 1.45em; font-weight: 800 }
.times { display: flex; flex-basis: 100%; align-items: center; gap: 0.75rem; height: 1.6em; white-space: nowrap; color: var(--muted-foreground) }
.no-signal { padding-inline: 0.4em; background: #000; color: #fff }
.to-queries { margin-left: auto; font-weight: 700 }
.handover { flex-basis: 100%; overflow-wrap: anywhere }

.below { display: grid; grid-template-columns: minmax(0, 1fr); gap: 2rem 3.5rem; align-items: start }

@media (min-width: 56rem) {
  .below { grid-template-columns: minmax(0, 1fr) minmax(18rem, 28%) }
  .to-queries { display: none }
  .times { flex-basis: auto }
}

.first-steps { margin: 10vh auto }
.first-steps h1 { font-size: 2rem; font-weight: 900 }
.first-steps ol { margin-top: 1.5rem; font-size: 1.25rem; line-height: 2 }
