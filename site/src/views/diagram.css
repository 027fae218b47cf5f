.diagram {
  display: flex;
  flex-direction: column;
  height: 100%;
}

.diagram-bar,
.marks {
  display: flex;
  flex-wrap: wrap;
  align-items: center;
  gap: 0.4rem 1.1rem;
  margin: 0;
  padding: 0.5rem 1rem;
  font-size: 0.8125rem;
  color: var(--muted-foreground);
  list-style: none;
}

.diagram-bar {
  justify-content: space-between;
  min-height: 3rem;
}

.marks { justify-content: center; }

.marks li,
.legend,
.legend li {
  display: flex;
  align-items: center;
  gap: 0.35rem;
  margin: 0;
  padding: 0;
}

.legend { flex-wrap: wrap; gap: 0.2rem 0.8rem; }
.legend i, .mark { position: relative; width: 1rem; height: 0.8rem; background-color: var(--tone); }
.legend.ramp { gap: 0; }
.legend.ramp li:first-child { flex-direction: row-reverse; }
.legend .tone-13 { box-shadow: inset 0 0 0 1px var(--border); }
.mark { --tone: #a9d2bd; --tone-ink: #14302f; }

/* The tones run from sand to deep water, and are the same in dark mode. */
.tone-0 { --tone: #f7efd2; }
.tone-1 { --tone: #e5e9c4; }
.tone-2 { --tone: #c9dfbd; }
.tone-3 { --tone: #a6d2ba; }
.tone-4 { --tone: #80c1b8; }
.tone-5 { --tone: #5cacb5; }
.tone-6 { --tone: #2b7c9b; --tone-ink: white; }
.tone-7 { --tone: #28658f; --tone-ink: white; }
.tone-8 { --tone: #274d7d; --tone-ink: white; }
.tone-9 { --tone: #223463; --tone-ink: white; }

/* These run from the largest fall since a release to the largest rise. The last wasn't in it. */
.tone-10 { --tone: #a8500a; --tone-ink: white; }
.tone-11 { --tone: #f0a551; }
.tone-12 { --tone: #fcdcae; }
.tone-13 { --tone: #fbfaf7; }
.tone-14 { --tone: #d5cfec; }
.tone-15 { --tone: #a99ed3; }
.tone-16 { --tone: #5e4399; --tone-ink: white; }
.tone-17 { --tone: #aeb6b8; }

.sky {
  position: relative;
  display: grid;
  flex: 1 0 auto;
  padding: 1.75rem min(2vw, 1.25rem) 0 0.1rem;
  border-bottom: 5px solid var(--concrete);
  background: linear-gradient(#4d9bd633, #f0b45a22);
}

.caption {
  position: absolute;
  inset: 0.3rem 1rem auto;
  margin: 0;
  overflow: hidden;
  font-size: 0.8125rem;
  font-weight: 600;
  text-align: center;
  text-overflow: ellipsis;
  white-space: nowrap;
}

/* It keeps its line while it's empty, so that entering a figure doesn't move the cell being clicked. */
.caption.lifts {
  position: static;
  min-height: 1lh;
  margin: 0 0 0.5rem 1rem;
  font-weight: 400;
  white-space: normal;
}

.sky:has(.lifts) { grid-template-rows: auto 1fr; }

.hint { font-weight: 400; color: var(--muted-foreground); }

.building {
  display: grid;
  grid-template-columns: 1.6rem 1fr;
  align-self: end;
  justify-self: center;
  width: min(100%, 54rem);
  height: 100%;
  min-height: calc(var(--floors) * 0.8rem);
  max-height: calc(var(--floors) * 3rem);
}

.floor-numbers {
  display: grid;
  grid-auto-rows: 1fr;
  align-items: center;
  margin: 0;
  padding: 0 0.5rem 0 0;
  font-size: 0.625rem;
  line-height: 1;
  text-align: end;
  color: var(--muted-foreground);
  list-style: none;
}

.floor-numbers li { margin: 0; }
.facade { position: relative; --tone-ink: #14302f; }

.cell {
  position: absolute;
  display: grid;
  place-items: center;
  min-width: 0;
  min-height: 0;
  padding: 0;
  border: 0;
  border-radius: 0;
  box-shadow: 0 0 0 0.5px var(--concrete), inset 0 0 0 0.5px var(--concrete);
  background-color: var(--tone);
  color: var(--tone-ink);
  font-variant-numeric: tabular-nums;
  line-height: 1;
  container-type: inline-size;
  transition: background-color 250ms, opacity 150ms;
}

.cell span { font-size: min(0.6875rem, 26cqw); white-space: nowrap; }
.cell .long { font-size: min(0.6875rem, 18cqw); }

.cell.dim { opacity: 0.25; }
.cell.dim:not(:hover, :focus-visible, [aria-current="true"]) span { opacity: 0; }

.too-cheap { z-index: 1; box-shadow: 0 0 0 1px var(--flag), inset 0 0 0 1px var(--flag), inset 0 0 0 2px #fff9; }

.cell:is(:hover, :focus-visible, [aria-current="true"]) {
  z-index: 2;
  outline: 2px solid var(--foreground);
  outline-offset: 1px;
  opacity: 1;
}

.cell[aria-current="true"] { outline-width: 3px; font-weight: 700; }

.too-dear::after {
  content: "";
  position: absolute;
  inset: 1px 1px auto auto;
  width: 6px;
  height: 6px;
  border-radius: 50%;
  background: var(--flag);
  box-shadow: 0 0 0 1px white;
}

.overlay {
  position: absolute;
  inset: 0;
  z-index: 3;
  width: 100%;
  height: 100%;
  overflow: visible;
  filter: drop-shadow(0 0 1px white);
  pointer-events: none;
}

/* The arc's stroke can be wider than the margin round a price, so it goes under the cells that it joins. */
.cell.joined { z-index: 4; }

.arc {
  fill: none;
  stroke: var(--flag);
  stroke-width: 3px;
  stroke-linecap: round;
  vector-effect: non-scaling-stroke;
}

.sold {
  --stripe: color-mix(in srgb, var(--tone-ink) 28%, transparent);
  background-image: repeating-linear-gradient(135deg, var(--stripe) 0 1.5px, transparent 1.5px 5px);
}

.fixed::before {
  content: "";
  position: absolute;
  inset: 0 auto auto 0;
  border: 0.3rem solid transparent;
  border-top-color: var(--tone-ink);
  border-left-color: var(--tone-ink);
}

/* A published price is on a white tag, which stands out on every tone and at every size. */
.cell.published span:not(:empty),
.mark.published::before {
  border-radius: 1em;
  box-shadow: 0 0 0 1px #14302f8c;
  background: white;
  color: #14302f;
}

.cell.published span { padding: 0.05em 0.25em; font-size: min(0.625rem, 26cqw); }
.cell.published .long { font-size: min(0.625rem, 18cqw); }
.mark.published::before { content: ""; position: absolute; inset: 30% 20%; }

@media (width < 72rem) {
  .building { min-height: calc(var(--floors) * 1.5rem); }
}
