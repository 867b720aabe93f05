@import "stet/look";

@palette { color: #f7b733; gray: cool }

:root, .dark {
  --font-size: 14px;
  --font-heading: "Iowan Old Style", "Palatino Linotype", Palatino, Georgia, "Liberation Serif", serif;
  --background: #0a1722;
  --card: #0e1f2d;
  --popover: #0e1f2d;
  --muted: #122636;
  --secondary: #172d3e;
  --accent: #1c3447;
  --border: #213a4d;
  --primary: #f7b733;
  --primary-hover: #ffca5c;
  --primary-foreground: #201500;
}

.game {
  display: grid;
  grid-template: "top top" auto "stage desk" minmax(0, 1fr) / minmax(0, 1fr) clamp(370px, 30vw, 480px);
  height: 100dvh;
  background: var(--background);
}

.game > header { grid-area: top }
.game > main { grid-area: stage; position: relative }
