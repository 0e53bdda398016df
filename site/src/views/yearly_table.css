.yearly { --background: var(--card); font-size: 0.9rem; }
.yearly :global(tr):has(.incomplete) { --row-background: var(--track); font-style: italic; }
.incomplete { font-weight: 600; }

/* Nine columns only fit beside the definitions if they're close together, and their headings wrap. */
@media (min-width: 48rem) {
  .yearly :global(:is(th, td)) { padding-inline: 0.5rem; }
  .yearly :global(:is(th, th button, th button span)) { height: auto; white-space: normal; }
  .yearly :global(th button) { text-align: inherit; }
}
