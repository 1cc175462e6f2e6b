/* It lies over the heading and the figures, so that it neither covers nor moves a truck's line. */
.tap-notice {
  position: fixed;
  inset: 3.25rem 0 auto;
  z-index: 2;
  display: flex;
  gap: 0.75rem;
  max-height: clamp(3.5rem, 50dvh - 8rem, 11rem); /* With the bar and the strip, half the screen. */
  padding: 0.25rem clamp(1rem, 3vw, 3rem);
  background: #b91c1c;
  color: #fff;
  font-size: 0.9375rem;
  font-weight: 600;
  line-height: 1.3;
}

.words { display: grid; flex: 1; align-content: safe center; gap: 0.375rem; padding-block: 0.25rem; overflow-y: auto; overflow-wrap: anywhere }
p { margin: 0 }
button { flex: none; align-self: center; min-height: 3rem; background: #fff; color: #000 }
