/* A page that's shorter than the window can't scroll, so only filling the window keeps the toolbar in
   one place. Monday's desk has no toolbar, and mustn't stretch. */
@media (max-width: 56rem) {
  #evening-desk { flex-grow: 1 }
}

/* The margin below brings the toolbar into view along with a hint. */
#hint-box { scroll-margin: 0.5rem 0 6rem }

/* This lets the row be moved by its offset. */
#steady-row { position: relative }
