.strip {
  position: sticky;
  top: calc(3.25rem + var(--notice-height));
  z-index: 1;
  display: flex;
  align-items: center;
  justify-content: space-between;
  gap: 0.75rem;
  height: 4.25rem;
  padding: 0 0.75rem;
  background: #f2f2f2;
  font-size: 1rem;
  font-weight: 600;
  line-height: 1.3;
}

.strip.answered { background: #ffe94a }
.strip p { max-height: 100%; overflow-y: auto }
.strip button { flex: none; background: #fff }

/* On a phone the button takes two lines, so that the answer fits in three. */
@media (max-width: 26rem) {
  .strip button { width: min-content; height: 3.25rem; line-height: 1.2; white-space: normal }
}
