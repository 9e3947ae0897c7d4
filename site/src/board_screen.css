.board { display: grid; grid-template-columns: minmax(0, 1fr) minmax(20rem, 32%); gap: 1.75rem; align-items: start }
.to-gaps { display: block }
.timelines { display: grid; grid-template-columns: minmax(0, 1fr) 3rem minmax(0, 1fr); align-items: start }

@media screen and (min-width: 75rem) {
  .to-gaps { display: none }

  /* The gaps stay in view while a scene is dragged down a long play. */
  aside { position: sticky; top: 1rem; max-height: calc(100dvh - 2rem); overflow-y: auto }
}

@media (max-width: 74.99rem) {
  .board { grid-template-columns: minmax(0, 1fr) }
}

@media (max-width: 44rem) {
  .timelines { grid-template-columns: minmax(0, 1fr); gap: 1.5rem }
}
