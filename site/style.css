@import "stet/look";

@palette { color: #f2c66d; gray: cool }

:root {
  --font-heading: "Iowan Old Style", "Palatino Linotype", Palatino, Georgia, serif;
  --plan-height: 600px;
  background: #101426;
}

body { background: radial-gradient(120rem 50rem at 30% 0, #1c2342, #101426 70%) no-repeat; }
