/* These keep fingers from the browser, on the whole page in play and on the pads at all times.
   fingers.stet says why. */
:global(html:has(.playing)),
.holdable {
  touch-action: none;
  -webkit-user-select: none;
  user-select: none;
}

:global(html:has(.playing)) { overscroll-behavior: none }
