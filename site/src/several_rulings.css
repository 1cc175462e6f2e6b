/* The lists scroll by themselves, so that a long one doesn't bury the verdict or the buttons. */
ul { margin: 0; padding: 0; overflow-y: auto; list-style: none; overflow-wrap: anywhere }
p { margin: 0 }

/* The shadow says that there are more below. The white scrolls with them, and covers it at the end. */
.listed {
  max-height: 30dvh;
  border-block: 1px solid var(--border);
  background:
    linear-gradient(#fff, #fff) bottom / 100% 1.25rem no-repeat local,
    linear-gradient(transparent, #0004) bottom / 100% 1.25rem no-repeat scroll;
}

.listed > li { display: grid; gap: 0.125rem; margin: 0; padding-block: 0.375rem }
.listed > li > p { color: var(--muted-foreground); font-size: 0.875em }

.refusal { display: grid; gap: 0.25rem }
.refusal ul { max-height: 20dvh; font-weight: 600 }
