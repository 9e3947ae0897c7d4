.timelines { display: grid; grid-template-columns: minmax(0, 1fr) 4rem minmax(0, 1fr); align-items: start }

@media (max-width: 44rem) {
  .timelines { grid-template-columns: minmax(0, 1fr); gap: 1.5rem }
}
