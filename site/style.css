@import "stet/look";

@palette { color: #e2b04a; gray: warm }

:root {
  --font-heading: "Iowan Old Style", "Palatino Linotype", Palatino, "Liberation Serif", serif;
  --paper: #fcf8ec;
  --gold: #f0c25e;
  --fault: #8b3ff0;
  --tally-columns: 2;
  --tally-size: 2.8rem;
}

/* Each suit has a color of its own, which makes it easier to count. */
.hearts { --suit: #c81e36 }
.clubs { --suit: #14714a }
.diamonds { --suit: #d9690b }
.spades { --suit: #1d2438 }

body {
  background: radial-gradient(ellipse at 50% 48%, #3d2b20, #1d1510 75%) fixed;
}

.game {
  display: grid;
  grid-template: "masthead stage tools" auto "brief stage tools" 1fr / 17rem 1fr 17rem;
  gap: 1rem;
  height: 100dvh;
  padding: 1.5rem;
  background: none;
}

.masthead { grid-area: masthead }
.brief { grid-area: brief }
.stage { grid-area: stage }

.stage {
  container-type: size;
  display: grid;
  place-items: center;
}
