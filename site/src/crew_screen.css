/* On a phone, the row of jobs goes under the name. */
@media (max-width: 44rem) {
  li { flex-wrap: wrap }
  li > .segmented { order: 1; flex: 1 0 100% }
  .segmented button { min-width: 0; padding-inline: 0.25rem; font-size: 0.8125rem }
}

.invitation { display: grid; gap: 0.5rem }
.invitation p { margin: 0 }

/* One press selects all of it. A Copy button wouldn't work over plain HTTP. */
.invitation code { font-size: 1rem; overflow-wrap: anywhere; user-select: all; -webkit-user-select: all }
