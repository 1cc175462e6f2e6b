/* Only the lines scroll, so the first words and the buttons are always on the screen. */
:global(dialog.counting[open]) { display: flex; flex-direction: column }

ul { margin: 0; padding: 0; list-style: none }
li { margin: 0; padding-block: 0.375rem }
li p { margin: 0 }
