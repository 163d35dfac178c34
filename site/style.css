@import "stet/look";

@palette { color: #9c3b22; gray: warm }

:root {
  --font-heading: "Iowan Old Style", "Palatino Linotype", Palatino, Georgia, serif;
}

body {
  min-height: 100dvh;
  background: radial-gradient(ellipse at 35% 0, #25332b, #121713 75%);
}
