@import "stet/look";

@palette { color: #1f6283; gray: warm }

:root {
  --font-size: 14px;
  --font-heading: "Iowan Old Style", "Palatino Linotype", Palatino, Georgia, "Liberation Serif", serif;
  --concrete: #33404a;
  --flag: #e0371d;
}

.app {
  display: flex;
  flex-direction: column;
  min-height: 100dvh;
}

.top {
  display: flex;
  align-items: center;
  gap: 0.6rem;
  padding: 0.5rem 1rem;
  border-bottom: 1px solid var(--border);
}

.top > svg { width: 1.35rem; height: 1.35rem; color: var(--primary-text); }
.top .row { --gap: 0.25rem; flex-wrap: nowrap; margin-inline-start: auto; }
.top h1 { margin: 0; font-size: 1.2rem; white-space: nowrap; }

main { display: flex; flex: 1; flex-direction: column; min-height: 0; }
.banner { margin: 0; border-radius: 0; }
.project-name { margin: 0; color: var(--muted-foreground); }
.desk { display: grid; flex: 1; min-height: 0; }
.pane { min-width: 0; outline: none; }

.detail { display: grid; grid-template-columns: minmax(0, 1fr); gap: 0.65rem; padding: 0.6rem 1rem 1.25rem; }
:where(.detail) :is(h2, h3, p, ul, dl) { margin: 0; }
.detail h2 { font-size: 1.35rem; }
.detail h3 { margin-top: 0.4rem; font: 600 0.75rem var(--font-sans); letter-spacing: 0.05em; text-transform: uppercase; color: var(--muted-foreground); }
.detail-bar { display: flex; align-items: center; justify-content: space-between; }
.detail-bar > .ghost:first-child { margin-inline-start: -0.6rem; }

.number-field { display: grid; align-content: start; gap: 0.25rem; }
.number-field input { width: 100%; min-width: 0; }
.middle { display: flex; flex-direction: column; }
.middle > [role="tabpanel"] { flex: 1 0 auto; display: grid; grid-template-columns: minmax(0, 1fr); }
.pane > [role="tablist"] { flex: none; margin: 0; padding-inline: 1rem; }
.pane > [role="tabpanel"] { margin: 0; padding: 0; }

label.inline { display: flex; align-items: center; gap: 0.5rem; white-space: nowrap; }

@media screen and (width >= 72rem) {
  .app { height: 100dvh; }
  .desk { grid-template: minmax(0, 1fr) / clamp(20rem, 24vw, 26rem) minmax(0, 1fr) clamp(21rem, 25vw, 28rem); }
  .pane { overflow-y: auto; }
  .pane + .pane { border-inline-start: 1px solid var(--border); }
}
