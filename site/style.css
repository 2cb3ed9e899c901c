@import "stet/look";

@palette { color: #e8913a; gray: warm }

:root {
  --font-heading: "Iowan Old Style", "Palatino Linotype", Palatino, Georgia, "Liberation Serif", serif;
  --night: #000000;
  --ember: #f0b56c;
}

body { background: var(--night) }

h1, h2, h3 { font-family: var(--font-heading); font-weight: 400; letter-spacing: 0.01em }

/* The frame */

.cave {
  display: grid;
  grid-template: auto minmax(0, 1fr) auto / minmax(0, 1fr);
  height: 100dvh;
  background: var(--night);
}

.cave > header {
  display: flex;
  flex-wrap: wrap;
  align-items: center;
  gap: 0.5rem 1.25rem;
  padding: 0.6rem 1.25rem;
}

.cave h1 { margin: 0 auto 0 0; color: var(--ember); font-size: 1.45rem; white-space: nowrap }

.settings { display: flex; align-items: center; justify-content: space-between; gap: 1.75rem }
.slant { display: flex; align-items: center; gap: 0.6rem; font-weight: 400; white-space: nowrap }
.slant input { width: 9rem; min-width: 0 }

/* The wall */

.scene { display: flex }
.stage { position: relative; flex: 1; overflow: hidden; container-type: size }

.wall, .wall canvas { position: absolute; inset: 0; width: 100%; height: 100% }

.wall {
  max-width: 300cqh;
  margin: auto;
  background: black;
  cursor: crosshair;
  touch-action: none;
  user-select: none;
  -webkit-user-select: none;
}

.wall.can-grab { cursor: grab }
.wall.carrying { cursor: grabbing }

/* The rock curves away into the dark at the roof and the floor. */
.wall::before {
  content: "";
  position: absolute;
  inset: 0;
  z-index: 1;
  background: linear-gradient(#000000e0, #00000060 6%, transparent 15% 85%, #00000060 94%, #000000e0);
}

#overlay { z-index: 2 }

/* These words show that the wall has the keyboard's focus, in place of an outline. */
#key-help {
  display: none;
  position: absolute;
  inset: 0 0 auto;
  z-index: 3;
  width: fit-content;
  margin: 0 auto;
  padding: 0.2rem 1rem;
  border: 1px solid var(--ember);
  border-radius: 1rem;
  background: var(--night);
  color: var(--ember);
}

.wall:focus-visible { outline: none }
.wall:focus-visible #key-help { display: block }

.walk {
  position: absolute;
  top: calc(50% - 1.4rem);
  left: 0.6rem;
  z-index: 3;
  display: grid;
  place-items: center;
  width: 2.8rem;
  height: 2.8rem;
  border: 1px solid #f0b56c50;
  border-radius: 50%;
  background: #000000a0;
  color: var(--ember);
  font-size: 1.3rem;
}

.walk:hover { background: #3a2410 }
.walk:disabled { opacity: 0; pointer-events: none }
.walk.onward { left: auto; right: 0.6rem }

/* The sheets */

.panels { display: flex; justify-content: center; gap: 1rem; padding: 0.25rem 1rem 0.7rem }

.panel {
  display: flex;
  gap: 0;
  min-width: 0;
  height: 5.6rem;
  padding: 0.2rem 0.3rem;
  border: 1px solid #2e2117;
  border-radius: 0.6rem;
}

.panel:hover { background: #1a110a }
.panel[aria-current="location"] { border-color: #b97d3c; background: #21150b }

.thumbnail {
  display: grid;
  grid-template: minmax(0, 1fr) auto / minmax(0, 1fr);
  width: min(6.4rem, 8.6vw);
  height: 100%;
}

.thumbnail .drawing { height: 100%; stroke-width: 9 }

.thumbnail small {
  overflow: hidden;
  color: #a08d78;
  font-size: 0.72rem;
  text-align: center;
  text-overflow: ellipsis;
  white-space: nowrap;
}

.thumbnail.finished small { color: var(--ember) }

.drawing { width: 100%; fill: none; stroke-linecap: round; stroke-linejoin: round }
.drawing text { fill: #8a735a70; font: 220px var(--font-heading); text-anchor: middle }

/* The guide */

.welcome, .hint {
  position: absolute;
  inset: auto 1rem 0.4rem;
  z-index: 3;
  width: fit-content;
  margin: 0 auto;
  text-align: center;
}

.welcome {
  bottom: 6%;
  max-width: 34rem;
  padding: 1.3rem 1.8rem 1.5rem;
  border-radius: 0.8rem;
  background: #000000d8;
  box-shadow: 0 0 3rem #000000;
}

.welcome h2 { color: var(--ember); font-size: 1.7rem; line-height: 1.15 }
.welcome p { margin: 0.6rem 0 1.1rem; color: #e3d3bd; font-size: 1rem }

@media (width < 48rem) and (orientation: portrait) {
  .welcome { bottom: 0.5rem; z-index: 4; padding: 1rem }
  .welcome h2 { font-size: 1.35rem }
}

/* The welcome is as tall as the wall here, so it keeps to the side of the Layers button. */
@media (height < 32rem) and (width >= 35rem) {
  .welcome { inset-inline: 7.25rem; padding: 0.6rem 0.6rem 0.8rem }
  .welcome h2 { font-size: 1.25rem }
  .welcome p { margin: 0.3rem 0 0.6rem; font-size: 0.9rem; line-height: 1.3 }
}

.hint {
  padding: 0.3rem 1rem;
  border-radius: 1rem;
  background: #000000b8;
  color: #f3dfc1;
  font: italic 1.1rem/1.3 var(--font-heading);
  pointer-events: none;
}

/* A notice lets the pointer through, so that it's never in the way of a stroke. */
.toasts { --toasts-inset: 3.4rem 1rem auto auto }
.toasts, .toast { pointer-events: none }
.toast button { pointer-events: auto }

/* The lens */

.rings {
  position: absolute;
  inset: 0;
  z-index: 3;
  max-width: 300cqh;
  margin: auto;
  pointer-events: none;
}

.rings > * { pointer-events: auto }

.ring {
  position: absolute;
  display: grid;
  place-items: center;
  width: 2.3rem;
  height: 2.3rem;
  border: 2px solid var(--ember);
  border-radius: 50%;
  background: #000000a0;
  box-shadow: 0 0 1rem #ffb050;
  color: #fff3dc;
  translate: -50% -50%;
}

.ring:not(.read) { z-index: 1 }
.ring.read { box-shadow: none; opacity: 0.7; scale: 0.7 }

dialog.lens { width: min(28rem, 100vw - 1rem); text-align: center }

dialog.lens[open] {
  display: grid;
  grid-template-columns: minmax(0, 1fr);
  place-items: center;
  gap: 0.8rem;
}

.lens > * { margin: 0 }
.lens h2 { color: var(--ember); font-size: 1.5rem }
.lens p { min-height: 2.6em; color: #f3dfc1; font: italic 1.1rem/1.3 var(--font-heading) }

/* It leaves 25rem of the window's height for the rest of the lens. */
.glass {
  position: relative;
  width: clamp(11rem, min(42dvh, 100dvh - 25rem), 22rem);
  max-width: 100%;
  aspect-ratio: 1;
  touch-action: none;
}

.glass canvas {
  display: block;
  width: 100%;
  height: 100%;
  border-radius: 50%;
  box-shadow: 0 0 0 4px #6b4a26;
}

.letter {
  display: grid;
  flex: none;
  place-content: center;
  width: 1.35rem;
  height: 1.35rem;
  border: 1px solid black;
  border-radius: 50%;
  color: black;
  font: 700 0.875rem/1 var(--font-sans);
}

.dot { position: absolute; translate: -50% -50% }

.answers { display: grid; grid-template-columns: 1fr 1fr; gap: 0.6rem; width: 100% }
.answers button { height: auto; padding: 0.3rem 0.5rem; white-space: normal }
.answers .drawing { flex: none; width: 3.8rem; height: 3.2rem; stroke-width: 12 }

@media (width < 30rem), (height < 37rem) {
  dialog.lens { max-width: none; max-height: calc(100dvh - 1rem); padding: 0.75rem }
  dialog.lens[open] { gap: 0.5rem }
  .lens h2 { font-size: 1.25rem }
  .lens p { font-size: 1rem }
  .answers button { flex-wrap: wrap; gap: 0 0.5rem; padding-inline: 0.2rem }
  .answers .name { width: 100% }
}

/* In a window that's short and wide, the glass and its slider go beside the rest. */
@media (width >= 35rem) and (height < 37rem) {
  dialog.lens { width: min(42rem, 100vw - 1rem) }
  dialog.lens[open] { grid-template: auto 1fr auto auto / auto minmax(0, 1fr); column-gap: 1rem }
  .lens > * { grid-column: 2 }
  .lens .glass { grid-area: 1 / 1 / 4; width: clamp(11rem, min(100dvh - 7rem, 40vw), 20rem) }
  .lens .slant { grid-area: 4 / 1 }
  .lens > button { grid-row: 4 }
}

/* The layers */

#layers {
  position: absolute;
  top: 0.4rem;
  left: 0.6rem;
  z-index: 3;
  border: 1px solid #f0b56c50;
  background: #000000c0;
  color: var(--ember);
}

#layers:hover { background: #3a2410 }

/* The list takes its room from the wall instead of lying over it, so it never hides a ring. */
.layers {
  display: grid;
  flex: none;
  align-content: safe center;
  gap: 0.6rem;
  width: min(17rem, 48%);
  padding: 0.5rem 1rem;
  overflow-y: auto;
  outline: none;
}

.layers h2 { margin: 0; color: var(--ember); font-size: 1.25rem }
.layers ul { display: grid; gap: 0.4rem; margin: 0; padding: 0 }
.layers li { display: flex; align-items: center; margin: 0; border-radius: 0.4rem; background: #1a110a }
.layers li.refused { background: #5a3410 }
.layers li span { flex: 1; padding-left: 0.4rem; border-left: 4px solid; line-height: 1.15 }
.layers li button { flex: none; width: 4.2rem; padding-inline: 0 }
.layers li [aria-disabled="true"] { opacity: 1; background: none; color: var(--ember) }
.layers footer { display: flex; justify-content: space-between; gap: 0.4rem }

/* It keeps its height whatever it says, so that no button moves under her finger. */
.layers p { min-height: 2.6em; margin: 0; color: #f3dfc1; font: italic 1.1rem/1.3 var(--font-heading) }

@media (orientation: portrait), (height < 37rem) {
  .layers { gap: 0.2rem; padding: 0.2rem 0.4rem }
  .layers h2 { display: none }
  .layers ul { grid-template-columns: 1fr 1fr; gap: 0.2rem 0.4rem }
  .layers li { font-size: 0.85rem }
  .layers li button { width: 3.2rem }
  .layers p { font-size: 0.95rem }

  /* What's left of the wall may be narrow, and rings keep away from its bottom corners. */
  .opened .walk { top: auto; bottom: 0.6rem }
}

@media (orientation: portrait) {
  .scene { flex-direction: column }
  .layers { align-self: center; width: min(30rem, 100%); max-height: 50% }
  .layers p { min-height: 1.3em; text-align: center }
}

/* The notebook */

dialog.notebook {
  --paper: #f3e9d5;
  width: min(78rem, 100vw - 1rem);
  max-width: none;
  padding-bottom: 0;
  background: var(--paper);
  color: #33261c;
  text-align: center;
}

.notebook h2 { font-size: 1.9rem; line-height: 1.2; outline: none }
.notebook hgroup p, .notebook small, .sharing p { color: #6b5742; font: italic 1.05rem var(--font-heading) }

.notebook .sharing { margin-top: 0.5rem }
.sharing p { min-height: 1.3em; margin: 0.2rem 0 0; line-height: 1.3 }

.sharing .address {
  display: block;
  color: #33261c;
  font: 1rem var(--font-sans);
  overflow-wrap: anywhere;
  user-select: all;
  -webkit-user-select: all;
}

.plates { display: flex; flex-wrap: wrap; justify-content: center; gap: 1rem 0.5rem }
.plates figure { flex: 1 1 13rem; max-width: 22rem; margin: 0 }
.plates .drawing { stroke-width: 4.5 }
.notebook h3 { margin: 0; color: #33261c; font-size: 1.2rem }
.plates small { font-size: 0.9rem }

.plans { display: flex; flex-wrap: wrap; justify-content: center; gap: 0 1.5rem }
.plans:empty { display: none }

.plan {
  flex: 1 1 21rem;
  min-width: 0;
  max-width: 36rem;
  padding: 1rem 0;
  border-top: 1px solid #d8c8a8;
  font: 1rem/1.35 var(--font-heading);
}

/* Inks mix where they cross, so neither seems to lie over the other. */
.plan .drawing { aspect-ratio: 4 / 3; max-height: 60dvh; isolation: isolate; stroke-width: 1.75px }
.plan path { mix-blend-mode: multiply; vector-effect: non-scaling-stroke }

.plan ul { display: flex; flex-wrap: wrap; justify-content: center; gap: 0 1rem; padding: 0 }
.plan li { display: flex; align-items: center; gap: 0.4rem; margin: 0 }
.plan li span { width: 1.4rem; border-top: 0.4rem solid }
.plan p { margin: 0.3rem 0 0; font-style: italic }

.other-caves { padding: 1rem 0; border-top: 1px solid #d8c8a8 }
.other-caves ul { display: flex; flex-wrap: wrap; justify-content: center; margin: 0; padding: 0; list-style: none }
.other-caves li { margin: 0 }
.other-caves a { display: block; padding: 0 0.7rem; color: #7a3d0c; font: 1.05rem/2.75rem var(--font-heading) }

.notebook footer {
  position: sticky;
  bottom: 0;
  display: flex;
  flex-wrap: wrap;
  justify-content: center;
  gap: 0.5rem;
  padding: 0.9rem 0;
  border-top: 1px solid #d8c8a8;
  background: var(--paper);
}

/* The link's answer, and a link that gets the focus, have to be scrolled clear of the footer, which
   may have three rows. */
.sharing p, .other-caves a { scroll-margin-bottom: 12rem }

/* A second press of "Leave for a new cave" mustn't land on Leave. The notebook is centered and ends
   with that button, so the question keeps to the upper half of the window. */
dialog.confirm { inset-block: 0 50%; max-height: calc(50% - 0.5rem) }

@media (height < 32rem) {
  /* This leaves room for the link's button above the footer. */
  dialog.notebook { padding-top: 0.6rem }
  .notebook h2 { font-size: 1.5rem }

  /* Half of a short window is too little for the question. Its buttons go at the very top, where
     the notebook's never reach. */
  dialog.confirm { inset-block: 0.2rem auto; max-height: calc(100% - 0.4rem); padding: 0.5rem 1rem }
  dialog.confirm[open] { display: grid; grid-template-columns: 1fr auto; gap: 0.4rem }
  .confirm > * { grid-column: 1 / -1; margin: 0 }
  .confirm h2 { grid-area: 1 / 1; align-self: center }
  .confirm .confirm-buttons { grid-area: 1 / 2; align-self: start }
}

/* The frame in a small window. The header, the wall, its hint and the sheets give way to one
   another here. Every other part has its own rules for small windows, in its own section. */

@media (width < 48rem) and ((orientation: portrait) or (height >= 32rem)) {
  .cave > header { column-gap: 0.5rem; padding-inline: 0.8rem }
  .cave h1 { font-size: 1.25rem }
  .settings { order: 1; width: 100%; gap: 0.75rem }
  .slant input { width: 26vw }

  /* The slider gives way, so that the words keep inside the window. */
  .settings .slant { min-width: 0 }
  .tracing { flex: none }
}

@media (width < 48rem) and (orientation: portrait) {
  /* The wall is kept wide enough for a whole animal, and what lay over it moves underneath. */
  .wall, .rings { bottom: 3.6rem; height: auto; max-height: 125cqw }
  .opened :is(.wall, .rings) { bottom: 0 }
  .walk { top: auto; bottom: 0.6rem }
  .hint { inset-inline: 3.5rem; padding-inline: 0.3rem; font-size: 0.95rem }
}

@media (width < 48rem), (height < 32rem) {
  .panels { gap: 0.25rem; padding: 0.2rem 0.3rem 0.4rem }
  .panel { height: 2.75rem; padding: 0.1rem }
  .thumbnail .drawing { stroke-width: 16 }
  .thumbnail small { font-size: 0.6rem; line-height: 1.2 }
  .thumbnail:not(.begun) small { position: absolute; width: 1px; clip-path: inset(50%) }
}

@media (height < 32rem) {
  .cave > header { justify-content: space-between; padding-block: 0.25rem }
  .cave h1 { font-size: 1.05rem }
  .slant input { width: 12vw }
  .hint { bottom: 0; padding-block: 0; font-size: 0.9rem }
}

/* The title goes before the header takes another row from the wall. */
@media (height < 32rem) and (width < 22rem),
  (height < 32rem) and (orientation: landscape) and (width < 43rem),
  (height < 32rem) and (orientation: landscape) and (width < 46rem) and (pointer: coarse) {
  .cave h1 { display: none }
}
