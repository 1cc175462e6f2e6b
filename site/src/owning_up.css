ul { display: grid; gap: 0.5rem; margin: 0; padding: 0; list-style: none }
li { margin: 0 }
button { width: 100%; height: auto; min-height: 3rem }
li button { justify-content: start; font-size: 1rem; font-weight: 700; text-align: start; white-space: normal }
