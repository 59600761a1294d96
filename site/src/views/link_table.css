#links-scope { overflow-wrap: anywhere }

.links { max-height: 420px }
.links :global(th) { white-space: normal; vertical-align: bottom }
.links :global(th:last-child) { min-width: 4.8em }

/* The names take whatever room the figures leave, and wrap within it. */
.links :global(:is(th, td):first-child) { width: 100%; white-space: normal; overflow-wrap: anywhere }
.links :global(:is(th, td):not(:first-child)) { padding-left: 8px }
