/* The headings wrap, so that all ten columns fit on a laptop. */
section :global(th), section :global(th button), section :global(th span) { white-space: normal }
section :global(td), section :global(th) { padding-inline: 0.45rem; font-size: 0.85rem }
section :global(th) { height: 3rem }
section :global(th button) { height: auto; line-height: 1.2; text-align: inherit }
section { --background: var(--card) }
