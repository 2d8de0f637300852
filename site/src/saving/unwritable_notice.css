/* It hangs on the picture's wall, and then at the top of the window. It moves no control. */
#unwritable-notice { position: sticky; top: 0; z-index: 3; grid-area: 2 / 1 / 4; align-self: start }

p {
  display: flex;
  align-items: center;
  justify-content: space-between;
  margin: 0;
  padding-left: 10px;
  border: 1px solid transparent;
  border-radius: 10px;
  background: #1c1a16;
  color: #fff;
  font-size: .8rem;
  line-height: 1.25;
}

p :global(button) { display: grid; flex: none; place-items: center; min-width: 32px; height: 28px; color: inherit; cursor: pointer }

/* Here the first of the seven columns has no controls to pass under it. */
@media (min-width: 1041px) {
  #unwritable-notice { width: calc(100% / 7) }
  p { padding-block: 4px }
}
