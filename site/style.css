@import "stet/look";

@palette { color: #96debe }

:root {
  --mint: #96debe;
  --peach: #faaa80;
  --cream: #fdf1d6;
  --night: #0a242a;
  --slate: #143a3e;
  --mist: #a3c4b8;
  --gloss: inset 0 2px 0 rgb(255 255 255 / 0.45), inset 0 -3px 0 rgb(10 36 42 / 0.2);
  --font-heading: "Iowan Old Style", "Palatino Linotype", Palatino, Georgia, serif;
  --radius: 7px;
}

body { margin: 0; background: var(--night); }

main {
  display: grid;
  grid-template: 100dvh / minmax(0, 1fr) 20.5rem;
  color: var(--cream);
  background: var(--night);
}

/* The stage */

.stage { position: relative; overflow: hidden; }
.stage canvas { position: absolute; width: 100%; height: 100%; }

/* The panel */

.panel {
  display: flex;
  flex-direction: column;
  gap: 0.85rem;
  padding: 1rem 1.15rem;
  overflow-y: auto;
  border-left: 2px solid var(--slate);
}

.panel h1 { margin: 0; font-size: 1.7rem; font-weight: 400; line-height: 1.1; }
.panel > footer { margin-top: auto; color: var(--mist); font-size: 0.75rem; line-height: 1.35; }

@media (max-width: 760px) and (orientation: portrait) {
  main { grid-template: 62svh auto / minmax(0, 1fr); }
  .panel { border-left: 0; }
}
