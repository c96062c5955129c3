@import "stet/look";

@palette { color: #1c2f55; gray: warm }

:root {
  --ink: #1c2f55;
  --pencil: #6d6a62;
  --paper: #fcfaf3;
  --grid: #1c2f550f;
  --rule: #1c2f5533;
  --stamp: #b92d26;
  --next: #13714f;
  --amber: #f7cd6b;
  --marker: #ffe770;
  --typewriter: "Courier Prime", "Liberation Mono", Menlo, Consolas, monospace;
  --font-heading: "Iowan Old Style", "Palatino Linotype", Palatino, "Liberation Serif", serif;
  --font-sans: "Helvetica Neue", Arial, "Liberation Sans", sans-serif;
  --radius: 3px;
}

body { background: #2f4047; }

.paper {
  max-width: 88rem;
  margin: 0.75rem auto;
  width: calc(100% - 1.5rem);
  padding: 1.1rem 1.5rem 2rem;
  color: var(--ink);
  background: var(--paper);
  box-shadow: 0 2px 18px #0007;
}
