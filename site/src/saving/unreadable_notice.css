/* It hangs on the picture's wall, above the crates, so no control moves when it goes. */
p {
  position: absolute;
  inset: 12px 12px auto;
  z-index: 3;
  width: fit-content;
  margin: 0 auto;
  font-weight: 600;
}

/* It makes way for the other notice. */
:global(main:has(#unwritable-notice p)) p { top: 2.5rem }
