small { display: block; color: var(--muted-foreground) }
.row { --gap: .35rem }
.leads :global(:is(th, td):first-child), .leads :global(th:first-child button) { justify-content: start; text-align: start }
