@import "stet/look";

@palette { color: #27348b; gray: warm }

:root {
  --radius: 4px;
  --font-heading: "Arial Narrow", "Liberation Sans Narrow", "Roboto Condensed", sans-serif-condensed, sans-serif;

  /* What's printed on the form is red, and what's written on it is carbon blue. */
  --printed: 700 0.8rem/1.1rem var(--font-heading);
  --typed: ui-monospace, "SF Mono", Menlo, Consolas, "Liberation Mono", monospace;
  --red: #a03022;
  --rule: #a0302247;
  --carbon: #27348b;
  --alarm: #c2210e;
  --canary: #fbf0ae;
  --pink: #fbdfe0;
}

/* The papers lie on a sheet of standing-seam steel. */
@media screen {
  body {
    min-height: 100dvh;
    background: repeating-linear-gradient(90deg, #2c3a3c 0, #314143 150px, #415456 152px, #415456 155px, #212c2e 157px, #2c3a3c 164px);
  }

  main {
    display: grid;
    grid-template-columns: minmax(0, 1fr);
    gap: 1rem 1.75rem;
    max-width: 96rem;
    margin-inline: auto;
    padding: 0.6rem;
    background: none;
  }
}

@media screen and (width >= 56rem) {
  main {
    grid-template: minmax(0, 1fr) / clamp(25rem, 36vw, 30rem) minmax(0, 1fr);
    height: max(100dvh, 34rem);
    padding: 1rem 1.5rem;
  }
}
