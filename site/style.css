@import "stet/look";

@palette { color: #f2b632 }

:root {
  --font-sans: Palatino, "Palatino Linotype", Georgia, "Liberation Serif", serif;
  --font-heading: var(--font-sans);
  --font-size: 16px;
  --lead: #140f1a;
  --gilt: #f2c14e;
  --ivory: #f5ead0;
  --stone: #453a52;
}

body { margin: 0; background: var(--lead); color: var(--ivory) }

main { display: grid; grid-template: minmax(12rem, 1fr) auto / minmax(0, 1fr); height: 100dvh }

canvas { display: block; width: 100%; height: 100%; touch-action: none }

.sill { height: 7.5rem }
