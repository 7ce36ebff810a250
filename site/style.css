@import "stet/look";

@palette { color: #e2b45c; gray: cool }

:root {
  --font-heading: "Iowan Old Style", "Palatino Linotype", Palatino, Georgia, "Liberation Serif", serif;
  --font-sans: "Avenir Next", "Segoe UI", Roboto, "Liberation Sans", sans-serif;
  --radius: 8px;
  --night: #0f1416;
  --bench: #192023;
  --seam: #2c363a;
  --paper: #f6eed9;
  --amber: #e8bb66;
  --close: #86cfa2;
  --far: #ef9478;
  --pond-water: radial-gradient(ellipse at 45% 30%, #22595a, #0c2428 90%);
}

body { background: var(--night); }

.room { max-width: 104rem; margin: 0 auto; padding: 0.75rem 1.25rem 0.5rem; }

h1, h2, h3 { font-family: var(--font-heading); font-weight: 400; letter-spacing: 0; }

@media (max-width: 34rem) {
  .room { padding-inline: 0.6rem; }
}

/* This keeps a focused control clear of the light table, where that sticks to the top. */
@media (max-width: 58rem) and (min-height: 40rem) {
  html { scroll-padding-top: min(39vw + 6rem, 22rem); }
}

/* The notice of a failed save stays up, so it keeps off the nursery. It has its own Dismiss. */
.toasts:has([data-kind="error"]) { --toasts-inset: auto auto 1rem 1rem; }
.toast[data-kind="error"] .toast-dismiss { display: none; }
