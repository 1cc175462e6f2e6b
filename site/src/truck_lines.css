section { container-type: inline-size }

/* The lines share their columns, so that the words start in one place however bold a name is. */
.trucks {
  display: grid;
  grid-template-columns: fit-content(35%) minmax(0, 1fr) auto auto;
  margin: 0;
  padding: 0;
  font-size: clamp(1.125rem, 3.3cqw, 2.75rem);
  font-variant-numeric: tabular-nums;
}

li {
  position: relative;
  display: grid;
  grid-column: 1 / -1;
  grid-template-columns: subgrid;
  align-items: center;
  min-height: 2em;
  margin: 0;
  border-bottom: 1px solid var(--border);
  color: #000;
  line-height: 1.15;

  /* Many fonts have only two weights, so an outline supplies the steps between and beyond them. */
  -webkit-text-stroke-width: calc(var(--lateness) * 0.0007em);
  letter-spacing: calc(var(--lateness) * 0.0003em);
}

li.idle { color: #6b6b6b }

/* A long name wraps, since its end may be all that tells it from the next truck's. */
.name { min-width: 2.4em; padding-right: 0.6em; color: #000; overflow-wrap: anywhere }
.tonnes { white-space: nowrap; padding-left: 0.6em; text-align: right }

/* For someone with no station, a line leads to that truck's latest load. */
.cover { position: absolute; inset: 0 }
.cover:hover { background: #0000000a }

/* A line is tall enough for a gloved thumb, and all of it presses its button. */
li:has(.mark) { min-height: max(2em, 4rem) }
.mark::after { content: ""; position: absolute; inset: 0 }

.mark {
  position: static;
  width: 5.4em;
  min-height: 3rem;
  margin-left: 0.9em;
  padding-inline: 0;
  font-size: max(1rem, 0.65em);
  font-weight: 700;
  letter-spacing: 0;
  -webkit-text-stroke-width: 0;
}

/* This fits in the button's usual height, so that no line moves. */
.mark:has(.waiting) { flex-direction: column; gap: 0.1em; padding-block: 0; line-height: 1.1 }
.waiting { padding: 0 0.3em; background: #ffe94a; color: #000; font-size: 0.8em }

/* Scaling a pressed button would shrink its cover from under the thumb. */
.mark:active { scale: none; transform: none; translate: none }
li:has(.mark:active) { background: #f2f2f2 }

/* The look's spinner takes the label's place. */
.mark[aria-busy=true] span { display: none }

.parked { display: flex; flex-wrap: wrap; gap: 0.5rem; margin-top: 1.25rem }
.parked h2 { flex-basis: 100%; margin: 0; font-size: 1rem; color: var(--muted-foreground) }
.parked button { min-width: 4.5rem; min-height: 3rem; font-size: 1rem; font-weight: 700 }
