@import "stet/look";

@palette { color: #14708a; gray: warm }

:root {
  --font-heading: "Iowan Old Style", "Palatino Linotype", Palatino, Georgia, serif;
  --paper: #fbf3e2;
  --ink: #3b2615;
  --faint-ink: #6f5740;
  --rule: #e3d0ac;
  --water: #2fb4d2;

  /* These lie along the foot of the window: in one column the bar with "Open the spring", and above
     that the sign that the game isn't being saved. */
  --bar-height: 0rem;
  --sign-height: 0rem;
}

@media (max-width: 62rem) {
  :root {
    --bar-height: 3.7rem;
    --toast-room: clamp(0.5rem, 100dvh - 18rem, 6rem);

    /* What takes the focus is scrolled clear of them both, and of a toast if there's room. */
    scroll-padding: 0.5rem 0 calc(var(--bar-height) + var(--sign-height) + var(--toast-room));
  }
}

:root:has(.unsaved) { --sign-height: 2rem; }

/* The sign moves into an open dialog, which leaves a strip below itself for it. */
dialog:has(.unsaved) { max-height: calc(100dvh - 2 * var(--sign-height)); }
dialog .unsaved { bottom: 0; }

/* Each family has a dye, which marks its house, its plots and its turns on the board. */
.family-amrani { --family: #c8402f; }
.family-bakkar { --family: #3558a8; }
.family-chaoui { --family: #e6a817; }
.family-daoudi { --family: #8347a0; }
.family-essafi { --family: #15897a; }
.family-filali { --family: #e678a4; }
.family-ghali { --family: #7d9a26; }
.family-haddou { --family: #ee7a2b; }
.dyed { fill: var(--family); }

dialog { background: var(--paper); color: var(--ink); }
dialog h2 { font: 600 1.7rem var(--font-heading); outline: none; }
dialog h3 { margin-bottom: -0.6rem; font: 600 1.25rem var(--font-heading); }
dialog li + li { margin-top: 0.3rem; }
.wide-dialog { width: min(38rem, 100vw - 2rem); }

.toasts { --toasts-inset: auto auto 9.5rem 1rem; }
@media (max-width: 62rem) { .toasts { --toasts-inset: auto auto calc(4.5rem + var(--sign-height)) 1rem; } }

.scene { display: block; margin: auto; overflow: visible; }
.window { fill: #4a2c18; }

.palm, .crown { transition: opacity 0.2s; }
.faded-crowns .crown { opacity: 0.2; }
.in-the-way .palm { opacity: 0.2; }

.sprouting { animation: sprout 0.5s cubic-bezier(0.3, 1.4, 0.6, 1); }
@keyframes sprout { from { scale: 0.6 0; } }

@media (prefers-reduced-motion: reduce) {
  .scene * { animation: none !important; transition: none !important; }
}
