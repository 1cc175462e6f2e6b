.history { margin: 0; padding: 0 0 0 0.3rem; list-style: none }
li { position: relative; margin: 0; padding: 0 0 0.875rem 1.125rem; border-left: 2px solid var(--border); overflow-wrap: anywhere }
li:last-child { padding-bottom: 0; border-color: transparent }

li::before {
  content: "";
  position: absolute;
  top: 0.3rem;
  left: -6px;
  width: 10px;
  height: 10px;
  border-radius: 50%;
  background: #000;
}

time { color: var(--muted-foreground); font-size: 0.875em }
p { font-weight: 600 }
