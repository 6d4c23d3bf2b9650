@import "stet/look";

@palette { color: #e89a3c; gray: cool }

/* The hidden room is always blue, the player's is amber, and what matches is green. */
:root {
  --hidden: #74d2ff;
  --yours: #ffb65c;
  --paired: #8be9a8;
  --night: #0b0e14;
  --surface: #141923;
  --edge: #262e3d;
  --ink: #e9edf4;
  --faint: #97a3b6;
  --font-heading: "Iowan Old Style", "Palatino Linotype", Palatino, Georgia, serif;
}

html, body { background: var(--night); color: var(--ink) }

/* The floors are as large as they can be while everything still fits in the window. */
.game {
  display: grid;
  gap: 12px;
  box-sizing: border-box;
  width: min(100%, max(1020px, (100dvh - 402px) * 2.81 + 56px));
  margin-inline: auto;
  padding: 12px 20px;
  background: none;
}

.game > header { display: flex; flex-wrap: wrap; gap: 10px; align-items: center }
h1 { margin: 0; font-size: 1.5rem; font-weight: 500; letter-spacing: 0 }

.sides { display: grid; grid-template-columns: repeat(2, minmax(0, 1fr)); gap: 16px }
.side { display: grid; gap: 8px; align-content: start }
.side.yours { --tint: var(--yours) }
.side.hidden-room { --tint: var(--hidden) }

/* On a low screen, a floor shrinks until it fits with the 64px that the rack needs. It's 1040 by 740. */
.frame {
  position: relative;
  justify-self: center;
  box-sizing: border-box;
  width: min(100%, (100svh - 64px) * 1040 / 740);
  overflow: hidden;
  border: 1px solid var(--edge);
  border-radius: 14px;
}

.frame > h2 {
  position: absolute;
  inset: 8px auto auto 14px;
  margin: 0;
  color: var(--tint);
  font: 600 0.72rem/1.5 var(--font-sans);
  letter-spacing: 0.12em;
  text-transform: uppercase;
  pointer-events: none;
}

.caption {
  position: absolute;
  inset: auto 16px 14px;
  margin: 0;
  color: color-mix(in srgb, var(--tint) 55%, var(--ink));
  font: italic 1rem/1.3 var(--font-heading);
  text-align: center;
  pointer-events: none;
}

.floor { display: block; width: 100%; user-select: none; -webkit-user-select: none }
.floor text { text-anchor: middle; dominant-baseline: central; font-weight: 700 }
.grid line { stroke: var(--tint); stroke-opacity: 0.09; stroke-width: 1.5 }

.tools { display: flex; flex-wrap: wrap; gap: 8px; align-items: center; justify-content: space-between; min-height: 44px }

@media (max-width: 760px) {
  .game { padding-inline: 12px }
  h1 { flex: 1; font-size: 1.3rem }
  .caption { font-size: 0.9rem }
  .sides { grid-template-columns: minmax(0, 1fr) }
}
