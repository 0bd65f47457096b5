/* A browser picks an element to hold still as the page changes, and overflow-anchor: none rules one out. still_page.stet says how these fit together. */

/* This holds the page open to the window's foot, since one that ended sooner would be scrolled back. */
.strut { position: absolute; width: 1px; height: 100dvh; overflow-anchor: none; pointer-events: none }

/* Here the takings are below the panel but come first in the markup, so the browser would hold them still and let the timeline move. */
@media (max-width: 1020px) {
  .on-timeline :global(.estimate) { overflow-anchor: none }
}

/* Here they're beside the shops, which would move if the browser scrolled after what the "coins short" line pushes down. */
@media (width > 1020px) {
  main :global(.estimate) { overflow-anchor: none }
}
