/* The house is as wide as it can be while the whole game still fits the window's height. */
.page {
  --house-width: max(36rem, (100dvh - 11.5rem) * 840 / 610);
  max-width: calc(var(--house-width) + 28rem);
  min-height: 100dvh;
  margin: auto;
  padding: 0 1rem 0.75rem;
  background: none;
}

header { display: flex; align-items: center; gap: 0.5rem; min-height: 3.5rem; color: var(--paper); }
hgroup { display: flex; flex: 1; flex-wrap: wrap; align-items: baseline; gap: 0 0.8rem; }
h1 { color: var(--gold); font-size: 1.65rem; font-style: italic; }
#party { color: inherit; font: 700 1.1rem var(--font-heading); white-space: nowrap; }

main { display: grid; grid-template-columns: minmax(0, 1fr) 25rem; align-items: start; gap: 1rem; }
/* In a short window the page scrolls anyway, so the panel may be as tall as the scene beside it. */
main > :global(.panel) { max-height: max(33rem, 100dvh - 4.25rem); }
main > :global(.panel:has(> .alert)) { max-height: none; } /* A notice pushes the question down. */
.scene { display: grid; gap: 0.75rem; }

@media (width < 960px) {
  .page { max-width: 52rem; padding-inline: 0.6rem; }
  main { grid-template-columns: minmax(0, 1fr); gap: 0.6rem; }
  main > :global(.panel) { max-height: none; }
  .scene { display: contents; }
  .scene > :global(.scoreboard) { order: -2; }
  .scene > :global(.scorecard) { order: 1; }
  .panel-first > :global(.panel) { order: -1; }
  hgroup { display: grid; }
  h1 { font-size: 1.2rem; }
  #party { font-size: 0.9rem; }
}

@media (width < 760px) {
  header { flex-wrap: wrap; gap: 0.2rem; padding-block: 0.5rem; }
  h1 { font-size: min(1.2rem, 4.6vw); }
  header > :global(#clock) { order: 1; width: 100%; }
}
