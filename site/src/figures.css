.figures { display: grid; grid-template-columns: repeat(3, minmax(0, 1fr)); gap: 0 2vw; margin: 0; color: #000 }
.figures > div { container-type: inline-size }
dt { font-size: clamp(0.8125rem, 1.5vw, 1.75rem); font-weight: 700; color: inherit; white-space: nowrap }
dd { margin: 0 }

/* Sized by its column, so that six characters fit on a phone and fill a wall screen. */
.figure {
  font-size: 27cqw;
  font-weight: 900;
  font-variant-numeric: tabular-nums;
  line-height: 31cqw;
  letter-spacing: -0.025em;
  white-space: nowrap;
}

.figure.long { font-size: 18cqw }
.figure small { margin-left: 0.2em; font-size: max(0.3em, 0.75rem); font-weight: 700; line-height: 1; letter-spacing: 0; color: inherit }
.detail { font-size: clamp(0.8125rem, 1.2vw, 1.375rem); color: var(--muted-foreground) }

.bar { position: relative; display: flex; height: 0.75rem; margin-top: clamp(0.75rem, 1.5vw, 1.5rem); background: #e8e8e8 }
.delivered { flex: none; background: #000 }
.coming { background: repeating-linear-gradient(-45deg, #000 0 2px, #fff 2px 5px) }
.due { position: absolute; inset-block: -0.375rem; width: 4px; translate: -2px; background: var(--primary-text) }
