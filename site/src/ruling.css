.paired { display: grid; gap: 0.75rem; padding: 0.75rem; border-left: 4px solid var(--primary-text); background: #fff4ed }
.paired h3 { margin: 0; font-size: 1rem; overflow-wrap: anywhere }
