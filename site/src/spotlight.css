#panel-top { position: absolute; top: 0; width: 1px; height: 3rem; animation: none; pointer-events: none; }

/* A panel's contents slide in, and a reload would scroll to follow them. */
:global(.panel) { overflow-anchor: none; }

/* If this slid in, the page would scroll to where it starts, and cut off the picture's top. */
:global(#ending-heading) { animation: none; }

/* A wide window can't show the house above the panel, so it shows the answers under the question. */
@media (orientation: landscape) {
  :global(#offer) { scroll-margin-bottom: 18rem; }
}

/* Whatever is scrolled into view stays clear of the warning at the foot of the window. */
:global(html:has(.save-warning)) { scroll-padding-bottom: 5.5rem; }
