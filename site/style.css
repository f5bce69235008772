@import "stet/look";

@palette { color: #f0a648; gray: warm }

:root {
  --font-heading: "Iowan Old Style", "Palatino Linotype", Palatino, Georgia, serif;
  --font-size: 15px;

  /* The dark room, the boxes in it and their lines. */
  --room: #120f0c;
  --raised: #241c15;
  --divider: #2a221b;
  --edge: #3a2f25;
  --bright-edge: #8a6a45;

  /* What stands out. Amber is the palette's color too. */
  --cream: #ffe9c2;
  --amber: #f0a648;
  --sand: #b97b3e;
  --solved: #4fae72;
  --good-text: #8fe0ac;
  --bad-text: #ff9d94;

  /* In a narrow window, the table is held at the top and is at most this high (src/stage.css).
     Whatever is scrolled into view has to stop below it, so scroll-padding-top uses this too. */
  --phone-table-height: 52dvh;
}

.room {
  display: grid;
  grid-template-rows: auto minmax(0, 1fr);
  height: 100dvh;
  background: var(--room);
}

.room > header {
  display: flex;
  flex-wrap: wrap;
  align-items: center;
  justify-content: space-between;
  gap: 0.25rem 1.5rem;
  padding: 0.6rem 1.5rem;
  border-bottom: 1px solid var(--divider);
}

h1, h2 { margin: 0; color: var(--cream); font-family: var(--font-heading); font-weight: 500 }
h1 { font-size: 1.3rem }
h2 { font-size: 1.5rem }

main > [role="tabpanel"] { height: 100%; margin: 0; padding: 0 }

.workshop {
  display: grid;
  grid-template-columns: minmax(0, 1fr) auto;
  height: 100%;
}

.beside {
  display: flex;
  flex-direction: column;
  width: 24rem;
  overflow-y: auto;
  border-inline-start: 1px solid var(--divider);
  background: #19140f;
}

.panel {
  display: flex;
  flex: 1 0 auto;
  flex-direction: column;
  gap: 1rem;
  padding: 1.25rem 1.5rem;
}

.panel p { margin: 0 }

/* A release can bring a toast, which mustn't cover Skip to the end. */
.room:has(.toast) #release { scroll-margin-bottom: min(10rem, 32dvh) }

/* In the smallest windows, the name of a toast's key would make it too tall for that. */
@media (width < 24rem) and (height < 32rem) {
  .toast kbd { display: none }
}

.bulb {
  width: 0.65rem;
  height: 0.65rem;
  border-radius: 50%;
  background: var(--glow);
  box-shadow: 0 0 6px var(--glow);
}

@media (width >= 46rem) {
  .panel.crowded { gap: 0.6rem; padding-block: 0.9rem 0.6rem }
}

@media (width >= 68rem) {
  .beside { flex-direction: row; width: auto }
  .panel { width: 24rem; overflow-y: auto }
}

/* A touch screen's controls are taller, so its puzzles go in one row to leave them room. */
@media (pointer: coarse) and (width >= 68rem) {
  .panel.crowded { width: 30rem; gap: 0.45rem; padding-top: 0.6rem }
}

@media (width < 22rem) {
  .room > header [role="tablist"] { gap: 0.75rem }
}

@media (width < 46rem) {
  .room { display: block; height: auto; min-height: 100dvh }
  .room > header { padding-inline: 1rem }
  :root { scroll-padding-top: min(var(--phone-table-height), 92vw) }
  .workshop { grid-template-columns: minmax(0, 1fr); height: auto }
  .beside { width: auto; overflow-y: visible; border: 0; background: none }
  .panel { padding: 1rem }
}
