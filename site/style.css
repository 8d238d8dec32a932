@import "stet/look";

@palette { color: #922224; gray: warm }

:root {
  --font-sans: "Iowan Old Style", "Palatino Linotype", Palatino, Georgia, "Liberation Serif", serif;
  --font-heading: var(--font-sans);
  --font-size: 17px;
  --radius: 6px;
  --night: #1b1311;
  --paper: #f5ecd9;
  --ink: #2c1f1a;
}

body { margin: 0; background: var(--night) }

main {
  display: grid;
  grid-template-columns: minmax(0, 1fr) clamp(23rem, 37vw, 33rem);
  height: 100dvh;
}

.stage {
  container-type: size;
  display: grid;
  place-content: center;
  background: radial-gradient(ellipse at 45% 45%, #40291d, var(--night) 75%);
}

/* The picture is 153 knots by 218, and is as large as leaves room for the rows' names beside it. */
.loom {
  --knot: min((100cqh - 1.5rem) / 218, (100cqw - 12.5rem) / 153);
  position: relative;
  height: calc(var(--knot) * 218);
  width: calc(var(--knot) * 153 + 11.5rem);
}

.layers, .layers canvas { position: absolute; width: calc(var(--knot) * 153); height: 100% }

.panel { overflow-y: auto; padding: 1.5rem 2rem; color: var(--ink); background: var(--paper) }
