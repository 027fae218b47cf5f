@import "stet/look";

@palette { color: #1f6283; gray: warm }

:root {
  --font-size: 14px;
  --concrete: #33404a;
  --flag: #e0371d;
}

/* The frame. A narrow window stacks the panes, with the tower first. */

.app { display: flex; flex-direction: column; min-height: 100dvh; }
main { display: flex; flex: 1; flex-direction: column; min-height: 0; }

.desk {
  display: grid;
  flex: 1;
  grid-template: "prices" "rules" "checks" / minmax(0, 1fr);
  min-height: 0;
}

.pane { border-top: 1px solid var(--border); outline: none; }
.pane > [role="tablist"] { flex: none; margin: 0; padding-inline: 1rem; }
.pane > [role="tabpanel"] { margin: 0; padding: 0; }
#rules { grid-area: rules; }
#checks { grid-area: checks; }
#prices { grid-area: prices; display: flex; flex-direction: column; }
#prices > [role="tabpanel"] { display: grid; flex: 1 0 auto; grid-template-columns: minmax(0, 1fr); }

@media (width >= 44rem) {
  .desk { grid-template: "prices prices" "rules checks" / repeat(2, minmax(0, 1fr)); }
  #checks { border-inline-start: 1px solid var(--border); }
}

@media screen and (width >= 72rem) {
  .app { height: 100dvh; }

  .desk {
    grid-template:
      "rules prices checks" minmax(0, 1fr)
      / clamp(var(--rules-width, 20rem), 24vw, 26rem) minmax(0, 1fr) clamp(21rem, 25vw, 28rem);
  }

  .desk:has(.comparison) { --rules-width: 24rem; }

  .pane { position: relative; overflow-y: auto; }
  #prices { border-inline-start: 1px solid var(--border); }
}

/* A question may quote a file's headings. */
dialog.confirm { overflow-wrap: anywhere; }

/* What the panes have in common. */

.detail {
  display: grid;
  grid-template-columns: minmax(0, 1fr);
  gap: 0.65rem;
  padding: 0.6rem 1rem 1.25rem;
}

:where(.detail) :is(h2, h3, p, ul, dl) { margin: 0; }
.detail h2 { font-size: 1.35rem; }

.detail h3 {
  margin-top: 0.4rem;
  font-size: 0.75rem;
  letter-spacing: 0.05em;
  text-transform: uppercase;
  color: var(--muted-foreground);
}

.detail-bar { display: flex; align-items: center; justify-content: space-between; }
.detail-bar > .ghost:first-child { margin-inline-start: -0.6rem; }
label.inline { display: flex; align-items: center; gap: 0.5rem; white-space: nowrap; }
