.rest-link { justify-self: start; align-self: start; font-size: 0.8rem }
:global(.rest-guide) { --popover-width: 36rem }

dl { display: block; margin: 0; font-size: 0.85rem }
dt { color: var(--foreground); font-weight: 600 }
dd { margin: 0 0 0.6rem }
