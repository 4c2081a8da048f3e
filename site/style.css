@import "stet/look";

@palette { color: #1f6f6b; gray: warm }

:root {
  --font-heading: "Iowan Old Style", "Palatino Linotype", Palatino, Charter, Georgia, serif;
  --paper: light-dark(#f7f1e3, #1b2322);
  --rule: light-dark(#ddd2b8, #34403e);
}

.is-nest { --tint: #d2a04c }
.is-adrift { --tint: #4fb0c0 }
.is-sunk { --tint: #7a6aa8 }
.is-carried { --tint: #d95f3b }

main {
  display: grid;
  grid-template-columns: minmax(0, 1fr) 21rem;
  height: 100dvh;
  background: var(--paper);
}

/* The picture */

.stage {
  position: relative;
  min-height: 0;
  background: #103e42;
}

#lake {
  position: absolute;
  inset: 0;
  width: 100%;
  height: 100%;
  touch-action: none;
  user-select: none;
}

#lake.can-grab { cursor: grab }
#lake.holding { cursor: grabbing }

#lake:focus-visible {
  outline: 3px solid #ffe45c;
  outline-offset: -3px;
}

#keys {
  position: absolute;
  inset: 0.75rem 1rem auto;
  width: fit-content;
  margin: 0 auto;
  padding: 0.4rem 0.8rem;
  border-radius: var(--radius);
  background: var(--paper);
  pointer-events: none;
}

#lake:not(:focus-visible) + #keys { display: none }

.tools {
  position: absolute;
  inset: auto 1rem 1rem;
  display: flex;
  flex-wrap: wrap;
  align-items: center;
  gap: 0.4rem 1rem;
  pointer-events: none;
}

.tools .segmented {
  pointer-events: auto;
  box-shadow: 0 4px 18px #04202466;
}

#caption {
  margin: 0;
  color: #f3f0e2;
  text-shadow: 0 1px 4px #042024;
}

/* The notebook */

.notebook {
  display: flex;
  flex-direction: column;
  gap: 0.6rem;
  padding: 0.75rem 1.5rem;
  overflow-y: auto;
}

.notebook h1 {
  font-size: 1.75rem;
  font-weight: 600;
}

.notebook p { margin: 0 }

.notebook header p {
  margin-top: 0.3rem;
  color: var(--muted-foreground);
}

.notebook section {
  display: grid;
  gap: 0.4rem;
  padding-top: 0.55rem;
  border-top: 1px solid var(--rule);
}

.notebook h2 {
  display: flex;
  align-items: baseline;
  justify-content: space-between;
  margin: 0;
  font-size: 1.1rem;
}

.notebook h2 label { font: inherit }

.notebook h2 :is(span, output) {
  font: 0.875rem var(--font-sans);
  color: var(--muted-foreground);
}

.actions {
  display: flex;
  flex-wrap: wrap;
  gap: 0.35rem;
}

.actions button {
  flex: auto;
  gap: 0.25rem;
  padding-inline: 0.2rem;
}

.note {
  font-size: 0.8rem;
  color: var(--muted-foreground);
}

.survey {
  position: relative;
  display: grid;
  grid-template-columns: 8.75rem 1fr;
  align-items: center;
  gap: 1rem;
}

.survey dl {
  display: block;
  margin: 0;
}

.survey dt {
  font-size: 0.8rem;
  color: var(--muted-foreground);
}

.survey dd {
  margin: 0 0 0.3rem;
  font-variant-numeric: tabular-nums;
}

#lowest { color: light-dark(#b0401f, #f59472) }

.dial circle { fill: #4fb0c033; stroke: #4fb0c0; stroke-width: 0.7 }
.dial polygon { fill: light-dark(#c4bfb2, #56605e) }
.dial .part-reachable { fill: #d2a04c }
.dial .lowest { fill: #d9482b; stroke: #d9482b; stroke-width: 1 }
.dial polygon:focus { outline: none }
.dial polygon:focus-visible { stroke: var(--foreground); stroke-width: 2 }
.dial path { fill: var(--foreground); pointer-events: none }

.reading {
  position: absolute;
  inset: auto auto -0.5rem 4.375rem;
  translate: -50%;
  padding: 0 0.4rem;
  border-radius: var(--radius);
  background: var(--foreground);
  color: var(--paper);
  font-size: 0.8rem;
  font-variant-numeric: tabular-nums;
  pointer-events: none;
}

.notebook .clutch {
  margin: 0;
  padding-inline-start: 1.3rem;
  font-variant-numeric: tabular-nums;
}

.clutch li { margin: 0 }
.clutch li::marker { color: var(--muted-foreground) }

.bar {
  display: flex;
  height: 0.6rem;
  border-radius: 1rem;
  overflow: hidden;
}

.bar div { background: var(--tint) }

.tally {
  display: flex;
  justify-content: space-between;
  margin: 0;
}

.tally dt {
  font-size: 0.8rem;
  color: var(--muted-foreground);
}

.tally dt::before {
  content: "";
  display: inline-block;
  width: 0.5rem;
  height: 0.5rem;
  margin-right: 0.3rem;
  border-radius: 50%;
  background: var(--tint);
}

.tally dd {
  margin: 0;
  font: 1.5rem var(--font-heading);
  font-variant-numeric: lining-nums tabular-nums;
}

@media (max-width: 46rem) {
  main {
    grid-template: min(62dvh, 125vw) auto / minmax(0, 1fr);
    height: auto;
    min-height: 100dvh;
  }

  #caption {
    flex-basis: 100%;
    order: -1;
    font-size: 0.8rem;
  }
}
