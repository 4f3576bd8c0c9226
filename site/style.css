@import "stet/look";

@palette { color: #2f49d1; gray: warm }

/* Green is for a sticker that goes in the album, and yellow for a spare. */
:root {
  --radius: 12px;
  --font-size: 15px;
  --font-heading: ui-rounded, "Nunito", "Trebuchet MS", var(--font-sans);
  --paper: light-dark(#fbf7ee, #171614);
  --got: #0f7b55;
  --spare: #ffcb3d;
  --on-spare: #3d2b00;
  --slot: light-dark(#b9b09d, #5d584e);
  --sticker-edge: light-dark(#fff, #e9e4d8);
  --sticker-shadow: 0 1px 3px rgb(0 0 0 / 0.35);
}

body { background: var(--paper) }
main { overflow-wrap: anywhere }
h1, h2 { font-weight: 800 }
.card { background: var(--card) }

/* The frame */
.brand {
  gap: 0.3rem;
  font: 900 0.9rem var(--font-heading);
  text-transform: uppercase;
  white-space: nowrap;
}
.got-it, .need-it { padding: 0.25em 0.5em; border-radius: 0.45em }
.got-it {
  rotate: -4deg;
  border: 0.14em solid var(--sticker-edge);
  background: var(--got);
  color: white;
  box-shadow: var(--sticker-shadow);
}
.need-it { rotate: 3deg; border: 0.14em dashed var(--slot) }
nav .count {
  min-width: 1.6em;
  padding: 0 0.4em;
  border-radius: 1em;
  background: #d02f2f;
  color: white;
  font-size: 0.75rem;
  font-weight: 700;
  line-height: 1.6;
  text-align: center;
}
@media (width <= 48rem) {
  nav a:has(.count) { position: relative }
  nav .count { position: absolute; top: -0.2rem; inset-inline-start: 58% }

  /* At this width an album's navigation is along the bottom, where the toasts would cover it. */
  .toasts.in-album { --toasts-inset: auto 1rem calc(5rem + env(safe-area-inset-bottom)) auto }
}
.account-buttons { margin-inline-start: auto; flex-wrap: nowrap }
.account-buttons a {
  display: flex;
  align-items: center;
  gap: 0.5rem;
  color: inherit;
  text-decoration: none;
}
.account-buttons .wide-only {
  max-width: 10rem;
  overflow: hidden;
  text-overflow: ellipsis;
  white-space: nowrap;
}
@media (width <= 70rem) { .account-buttons .wide-only { display: none } }
@media (48rem < width <= 60rem) { .shell nav svg { display: none } }

/* Albums */
.cover {
  display: grid;
  flex: none;
  place-items: center;
  width: 4.4em;
  height: 5.6em;
  padding-inline-start: 0.4em;
  border-radius: 0.2em 0.6em 0.6em 0.2em;
  background-image:
    linear-gradient(90deg, rgb(0 0 0 / 0.3) 0.4em, transparent 0),
    repeating-conic-gradient(at 55% 50%, rgb(255 255 255 / 0.16) 0 12deg, transparent 0 24deg);
  box-shadow: var(--sticker-shadow);
}
.cover span {
  rotate: -7deg;
  padding: 0.45em 0.35em;
  border-radius: 0.3em;
  background: white;
  color: #222;
  font: 900 1em var(--font-heading);
  white-space: nowrap;
  box-shadow: var(--sticker-shadow);
}
.shelf {
  display: grid;
  grid-template-columns: repeat(auto-fill, minmax(min(100%, 28rem), 1fr));
  gap: 1rem;
}
.album-card {
  display: flex;
  align-items: center;
  gap: 1.25rem;
  color: inherit;
  text-decoration: none;
}
.album-card:hover { border-color: var(--primary) }
.album-card .cover { font-size: 1.3rem }
.album-card .stack { flex: 1; --gap: 0.4rem }
.album-heading { align-items: center; gap: 1rem }
.album-heading .cover { font-size: 0.85rem }
.album-heading hgroup { flex: 1 1 12rem }
.settings { align-items: start; --gap: 1rem }
.invitation {
  max-width: 28rem;
  margin-inline: auto;
  padding: 2.5rem;
  align-items: center;
  text-align: center;
}
.invitation form { width: 100% }
.invitation button { align-self: center }
.invitation .cover { font-size: 1.6rem }

progress { width: 100% }
progress::-webkit-progress-value { background: var(--got) }
progress::-moz-progress-bar { background: var(--got) }

/* My stickers */
.desk { display: flex; flex-wrap: wrap; gap: 1rem }
.scoreboard { flex: 1 1 16rem; justify-content: space-between }
.entry { flex: 2 1 26rem; max-width: none; gap: 0.75rem }
.entry textarea { width: 100%; min-height: 3rem; max-height: 12rem; font-size: 1.15rem }
.scoreboard dl { display: flex; justify-content: space-between; gap: 1rem }
.scoreboard dd { font: 800 2rem var(--font-heading) }

.sheet { display: grid; grid-template-columns: repeat(5, 1fr); gap: 0.65rem }
.sheet .sticker {
  width: auto;
  touch-action: manipulation;
  user-select: none;
  transition: scale 0.1s;
}
.sheet .sticker:hover { scale: 1.06 }
@media (width <= 34rem) {
  .segmented, .entry .primary { width: 100% }
  .segmented button { flex: 1 }
}
@media (width > 34rem) { .sheet { grid-template-columns: repeat(10, 1fr) } }
@media (width > 72rem) {
  .sheet { grid-template-columns: repeat(20, 1fr); gap: 0.6rem 0.45rem; font-size: 0.9rem }
}
.legend { padding: 0; gap: 0.4rem 1.25rem; color: var(--muted-foreground); font-size: 0.85rem }
.legend li { display: flex; align-items: center; gap: 0.45rem }
.legend .sticker { width: 1em; height: 1.2em; border-width: 1.5px; border-radius: 3px }
.hold-list small, .unmatched small { display: block; white-space: normal }

/* One sticker */
.sticker {
  position: relative;
  display: grid;
  flex: none;
  place-content: center;
  width: 3.2em;
  height: 3.8em;
  padding: 0;
  border: 3px solid var(--sticker-edge);
  border-radius: 0.55em;
  background: var(--got) linear-gradient(135deg, rgb(255 255 255 / 0.16) 45%, transparent 0);
  color: white;
  box-shadow: var(--sticker-shadow);
  text-align: center;
  white-space: nowrap;
}
.sticker b { font: 800 1.1em var(--font-heading) }
.sticker.spare { background-color: var(--spare); color: var(--on-spare) }
.sticker.needed, :is(.left-over, .held-back) .sticker:not(.spare) {
  border: 2px dashed var(--slot);
  background: none;
  color: var(--muted-foreground);
  box-shadow: none;
}
.sticker.on-offer, :is(.left-over, .held-back) .sticker:not(.spare) {
  border-color: var(--primary-text);
  background: color-mix(in oklab, var(--primary) 12%, transparent);
  color: var(--primary-text);
}
.sticker .copies {
  position: absolute;
  top: -0.7em;
  right: -0.6em;
  padding: 0 0.4em;
  border-radius: 1em;
  background: var(--on-spare);
  color: white;
  font-size: 0.75em;
  font-weight: 700;
}
.mark {
  display: grid;
  place-items: center;
  width: 1.5em;
  height: 1.5em;
  border-radius: 50%;
  background: var(--on-spare);
  color: white;
}
.mark.on-its-way { background: var(--got) }
.mark svg { width: 0.95em; height: 0.95em }
.sticker .mark { position: absolute; bottom: -0.45em; left: -0.45em; font-size: 0.9em }
.sticker.rare, .badge.rare {
  background: linear-gradient(125deg, #ffc2e2, #ffe9a3 25%, #b6f5d8 50%, #b3dcff 75%, #dcc2ff);
  color: #2b2140;
}

/* Swaps */
.who { display: flex; align-items: center; gap: 0.65rem }
.who > h2, .who > hgroup { flex: 1; margin: 0 }
.standings .who { flex-wrap: wrap; row-gap: 0.2rem }
.swap-size { font: 800 1.35rem var(--font-heading); white-space: nowrap }
.sides { display: grid; grid-template-columns: 1fr auto 1fr; gap: 0.6rem }
.sides > svg { place-self: center; color: var(--muted-foreground) }
.sides h3 {
  margin-bottom: 0.5rem;
  font-size: 0.75rem;
  letter-spacing: 0.06em;
  text-transform: uppercase;
}
.gives, .gets { padding: 0.7rem 0.8rem; border-radius: var(--radius) }
.gives { background: color-mix(in oklab, var(--spare) 14%, transparent) }
.gets { background: color-mix(in oklab, var(--got) 11%, transparent) }
.sticker-row { display: flex; flex-wrap: wrap; gap: 0.6em 0.45em; padding: 0 }
.sticker-row li { display: grid; justify-items: center; gap: 0.2em }
.sticker-row small { color: var(--muted-foreground); font-size: 0.72em; white-space: nowrap }
.sticker-row .more { height: 3.8em; align-items: center; font-weight: 700 }
.proposal {
  display: flex;
  flex-flow: row wrap;
  align-items: end;
  justify-content: end;
  max-width: none;
}
.proposal > div { flex: 1 1 18rem }
.proposal > button { align-self: end }
.card .alert { max-width: none }
.expiry { display: block }
.expiry span { display: inline-block }
.offer blockquote {
  align-self: start;
  padding: 0.6rem 1rem;
  border: 0;
  border-radius: 0.2rem 1rem 1rem;
  background: var(--muted);
  color: inherit;
}
:is(.accept-all, .report) h2 { outline: none } /* It takes the focus to be read, and is no control. */
:is(.accept-all, .report) li { align-items: baseline; justify-content: space-between }
:is(.accept-all, .report) .swap-size { font-size: 1rem }
.accept-all .alert { margin-block: 0 }
.report { --gap: 0.75rem; scroll-margin-block: 4.5rem } /* That clears the header and navigation. */
.report h3 { color: var(--muted-foreground); font-size: 0.9rem }
.held-back h3 { font-size: 0.9rem }
.actions { justify-content: end }
.impossible .sides { filter: grayscale(1); opacity: 0.7 }
.history small { display: block; color: var(--muted-foreground) }
.history tr { padding-inline: 0.75rem } /* This only affects a row that's drawn as a card. */
.unobtainable { max-width: none; max-height: 9rem; overflow: auto }
.unmoved, .crowded-out .swap-size { color: var(--muted-foreground); text-decoration: line-through }
.partner { display: grid; grid-template-columns: 11rem 1fr auto; align-items: center; gap: 1rem }
.partner .stack { --gap: 0.5rem }
:is(.partner, .unmatched) .status { white-space: normal }
@media (width <= 64rem) { .partner { grid-template-columns: 1fr } }
@media (width <= 44rem) {
  .sides { grid-template-columns: 1fr; font-size: 0.9rem }
  .sides > svg { display: none }
}

/* On a phone, held either way, a long swap would push its buttons several screens down. */
@media (width <= 44rem) or (height <= 30rem) {
  .stack > .sides, .unfold { order: 1 }
  .folded .sticker-row li:nth-child(n + 11) { display: none }
}
@media (width > 44rem) and (height > 30rem) { .unfold { display: none } }

/* Signing in */
.welcome {
  display: grid;
  grid-template-columns: repeat(auto-fit, minmax(min(100%, 24rem), 1fr));
  align-items: center;
  gap: 2rem 3rem;
  max-width: 68rem;
  min-height: 100dvh;
  margin-inline: auto;
  padding: 2rem 1.25rem;
}
.welcome .brand {
  display: flex;
  margin-bottom: 0.75rem;
  color: inherit;
  font-size: clamp(1.5rem, 4vw, 2.2rem);
  text-decoration: none;
}
.welcome h1 { font-size: clamp(1.8rem, 4.5vw, 3rem); line-height: 1.08 }
.welcome h1 + p { color: var(--muted-foreground); font-size: 1.1rem }
.sign-in { width: 100%; max-width: 24rem; margin-inline: auto }
.sign-in button { width: 100% }
.signed-out { visibility: hidden }
.sign-in-again { width: 26rem; border: 0; background: none; box-shadow: none }
.sign-in-again[open] { display: grid; gap: 1rem }
.sign-in-again > .row { order: -1 }
.sign-in-again::backdrop { background: var(--background) }
fieldset[name=code] { display: contents }
