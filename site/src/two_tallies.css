/* The last row is the total. */
section :global(tbody tr:last-child) { font-weight: 700 }
