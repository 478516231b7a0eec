@import "stet/look";

@palette { color: #e2b04a; gray: warm }

:root {
  --font-heading: "Iowan Old Style", "Palatino Linotype", Palatino, "Liberation Serif", serif;
  --paper: #fcf8ec;
  --gold: #f0c25e;
  --hint: #7fdcf7;
  --fault: #8b3ff0;
  --fault-text: #c9a4ff;
  --near: #0b63f6;
  --near-text: #8fbcff;
  --hole: #e5189b;
  --hole-text: #ff9ad8;
}

/* Each suit has a color of its own, which makes it easier to count. */
.hearts { --suit: #c81e36 }
.clubs { --suit: #14714a }
.diamonds { --suit: #d9690b }
.spades { --suit: #1d2438 }

html {
  overflow-x: clip;
  background: #1d1510;
}

/* On a phone, everything is in one column, with the mat in the middle. */
.game {
  --tally-columns: 4;
  --tally-size: 1.7rem;
  --slot-width: min(2.7rem, 12vw);
  --slots-per-row: 6;
  --verdict-height: 1.4rem;
  --request-height: 2lh;
  --standing-height: 6rem;
  --notice-height: 2.4rem;
  --under-mat: under-mat;

  display: grid;
  grid-template: "masthead" "brief" "stage" "under-mat" "tools" "coach" 1fr / minmax(0, 36rem);
  justify-content: center;
  gap: 0.4rem;
  min-height: 100dvh;
  padding: 0.5rem 0.75rem;
  overflow: clip;
  background: radial-gradient(ellipse at 50% 48%, #43301f, #1d1510 75%);
}

.brief,
.tools {
  z-index: 1;
  display: grid;
  align-content: start;
  gap: var(--panel-gap, 0.45rem);
}

.brief { grid-area: brief; text-align: center }
.tools { grid-area: tools }

.stage {
  grid-area: stage;
  container-type: size;
  display: grid;
  place-items: center;
  height: clamp(19rem, 100dvh - 21rem, min(100vw, 37.5rem));
  margin-inline: -0.75rem;
}

.request {
  margin: 0;
  font: 0.9rem / 1.25 var(--font-heading);
  text-wrap: balance;
}

.lead-in {
  margin: 0;
  color: var(--muted-foreground);
  font-size: 0.78rem;
  line-height: 1.1;
}

/* A draft's request changes as a card is dragged, and mustn't move what's below. */
.drafting .request {
  min-height: var(--request-height);
}

.request span {
  white-space: nowrap;
}

.tools > h2 {
  display: none;
}

/* A card that's pulled off the mat goes under the panels, whose words have to stay readable. */
.game:has(.overhang) :is(.masthead, .brief, .tools, .coach) {
  border-radius: 0.5rem;
  background: rgb(33 24 18 / 0.85);
  box-shadow: 0 0 0.6rem 0.4rem rgb(33 24 18 / 0.85);
}

/* With more room, the mat fills the middle of the window, and has a panel on each side. */
@media (min-width: 46rem) and (orientation: landscape) {
  .game {
    --verdict-height: 2.2rem;
    --request-height: 3lh;
    --standing-height: 8rem;
    --notice-height: 3.2rem;
    --under-mat: coach;
    --tally-columns: 2;
    --tally-size: clamp(1.7rem, 5.5vh, 2.8rem);
    --slot-width: clamp(2.7rem, min(5vw, 9vh), 4.4rem);
    --slots-per-row: 3;
    --top-room: max(0.5rem, 50dvh - 22rem);
    --panel-width: clamp(13.5rem, 20vw, 18rem);
    --panel-gap: clamp(0.45rem, 1.8vh, 1rem);

    grid-template:
      "masthead stage tools" auto
      "brief stage tools" auto
      "coach stage tools" 1fr
      / var(--panel-width) minmax(0, 105dvh) var(--panel-width);
    gap: var(--panel-gap) 1rem;
    padding: var(--top-room) 1.5rem 0.5rem;
  }

  .stage {
    position: sticky;
    top: 0;
    height: 100dvh;
    margin: calc(-1 * var(--top-room)) -0.5rem -0.5rem;
  }

  .brief { text-align: start }
  .request { font-size: clamp(1rem, 2.8vh, 1.35rem) }

  .tools > h2 {
    display: block;
    color: var(--muted-foreground);
    font: 600 0.75rem / 2.4 var(--font-sans);
    letter-spacing: 0.1em;
    text-align: center;
    text-transform: uppercase;
  }
}

dialog > header {
  display: flex;
  flex-wrap: nowrap;
  align-items: start;
  justify-content: space-between;
}

dialog h2 {
  color: var(--gold);
  font: 700 1.6rem var(--font-heading);
}
