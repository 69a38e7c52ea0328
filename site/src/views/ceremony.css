.ceremony { display: block; width: 100%; height: auto; border-radius: 1rem; }
.placard { font: 700 38px var(--font-heading); animation: arrive 0.5s backwards; }

.scorecard { overflow: hidden; border-radius: 1rem; background: var(--background); padding: 0.3rem 0.8rem; color: var(--ink); }
.scorecard :global(td:last-child) { font-weight: 700; }

@media (width < 600px) {
  .scorecard :global(:is(th, td)) { padding-inline: 0.3rem; white-space: normal; }
}
