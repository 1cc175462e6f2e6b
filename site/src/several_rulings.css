/* The lists scroll by themselves, so that a long one doesn't bury the verdict or the buttons. */
ul { margin: 0; padding: 0; overflow-y: auto; list-style: none; overflow-wrap: anywhere }
p { margin: 0 }

.listed { max-height: 30dvh }
.listed > li { display: grid; gap: 0.125rem; margin: 0; padding-block: 0.375rem }
.listed > li > p { color: var(--muted-foreground); font-size: 0.875em }

.refusal { display: grid; gap: 0.25rem }
.refusal ul { max-height: 20dvh; font-weight: 600 }
