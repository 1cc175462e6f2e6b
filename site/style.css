@import "stet/look";

/* Black on white, with the orange of a safety vest for whatever needs attention. */
@palette { color: #c2410c; gray: neutral; buttons: ink }

:root { --radius: 0.375rem }

main.flow > form { max-width: none }

.field-row { display: grid; grid-template-columns: repeat(auto-fit, minmax(9rem, 1fr)); gap: 1rem }

/* Operators answer questions with gloves on. */
.confirm-buttons button { min-height: 3rem }

/* The shadow says that there are more below. The white scrolls with them, and covers it at the end. */
.scrolling-list {
  overflow-y: auto;
  overflow-wrap: anywhere;
  border-block: 1px solid var(--border);
  background:
    linear-gradient(#fff, #fff) bottom / 100% 1.25rem no-repeat local,
    linear-gradient(transparent, #0004) bottom / 100% 1.25rem no-repeat scroll;
}

/* The screens that a visitor can reach. */
.doorway { display: grid; gap: 1.5rem; width: min(24rem, 100% - 2rem); margin: 12vh auto 2rem }

.sign-in { width: 100%; max-width: 24rem; margin-inline: auto }
.signed-out { visibility: hidden }
.sign-in-again { width: 26rem; border: 0; background: none; box-shadow: none }
.sign-in-again[open] { display: grid; gap: 1rem }
.sign-in-again > p { order: -1 }
.sign-in-again::backdrop { background: var(--background) }
.sign-in h1 { font-size: 2.75rem; font-weight: 900; line-height: 1; letter-spacing: -0.03em }
.sign-in hgroup p { margin-top: 0.75rem }
