aside { display: grid; gap: 0.5rem; font-size: clamp(0.875rem, 1.05vw, 1.25rem); scroll-margin-top: 4rem }
h2 { font-size: 1.3em; font-weight: 800 }
.count { padding: 0.05em 0.45em; border-radius: 1em; background: var(--primary-text); color: #fff }
.rulings-heading { margin-top: 1rem; font-size: 1.05em }

ul { display: grid; gap: 0.5rem; margin: 0; padding: 0; list-style: none }
li { margin: 0; overflow-wrap: anywhere }
li a { color: inherit; font-weight: 700; text-decoration: none }
li a:hover { text-decoration: underline }

.queries li {
  display: flex;
  align-items: center;
  justify-content: space-between;
  gap: 0.75rem;
  padding: 0.625rem 0.75rem;
  border-left: 4px solid var(--primary-text);
  background: #fff4ed;
}

.queries li > div { flex: 1 }

.rulings li { padding-top: 0.5rem; border-top: 1px solid var(--border) }
.rulings p { color: var(--muted-foreground) }
.rulings q { color: var(--foreground) }
