.pins-picture :global(canvas) { position: sticky; top: 0; z-index: 1 }
.pins-prompt :global(.prompt) { position: sticky; bottom: 0; z-index: 2; box-shadow: 0 -1px var(--edge) }

/* These keep whatever is scrolled to clear of all that stays put. */
main :global(canvas) { scroll-margin-bottom: var(--pinned-prompt) }
main :global(.prompt), main :global(.prompt button) { scroll-margin-top: var(--floating) }
main :global(#unreadable-notice) { scroll-margin-block: 120px var(--pinned-prompt) }

/* Where there's room, a control also brings the forecast under it into sight. */
main :global(select), main :global(.props button) {
  --above: max(var(--pinned-picture), var(--floating));
  --spare: 100svh - var(--above) - var(--pinned-prompt) - 5rem;
  scroll-margin-top: calc(var(--above) + 8px);
  scroll-margin-bottom: calc(var(--pinned-prompt) + clamp(8px, var(--spare), 7rem));
}
