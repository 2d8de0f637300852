.cues { display: grid; grid-template-columns: repeat(auto-fill, minmax(7.5rem, 1fr)); gap: 8px; margin: 0; padding: 0; list-style: none }
.cues li { display: flex; gap: 6px; align-items: center; margin: 0 }
ol { display: grid; gap: 6px; margin: 16px 0; padding-left: 1.3rem }

/* This takes the focus, so out of sight it would open the help at its end. */
button { position: sticky; bottom: 0; width: 100%; box-shadow: 0 10px 0 18px #fff }
