@import "stet/look";

@palette { color: #e9b44c; gray: cool }

:root {
  --night: #141c28;
  --panel: #1d2838;
  --rule: #33425a;
  --cream: #f6eeda;
  --faint: #a9b4c4;
  --brass: #e9b44c;
  --font-heading: "Iowan Old Style", "Palatino Linotype", Palatino, Georgia, "Liberation Serif", serif;
}

/* Each instrument, and each halt's train, has the same color wherever it's shown. */
.bass { --tint: #c7a4f0; }
.drums { --tint: #5cc8c0; }
.fiddle { --tint: #f0806a; }
.horn { --tint: #f2c14e; }

.livery-0 { --livery: #c9402f; }
.livery-1 { --livery: #2c66b8; }
.livery-2 { --livery: #e08a1e; }
.livery-3 { --livery: #7d4aa8; }
.livery-4 { --livery: #147d72; }
.livery-5 { --livery: #d1548c; }
.livery-6 { --livery: #4c5b6e; }
.livery-7 { --livery: #7c2d3a; }

html, body, main { background: var(--night); color: var(--cream); }

/* The model is as wide as it can be while the stage and the whole board fit in the window. */
main {
  display: grid;
  grid-template:
    "model masthead" auto
    "model notices" 1fr
    / minmax(0, max(660px, calc((100dvh - 130px) * 1.33))) minmax(310px, 380px);
  justify-content: center;
  gap: 12px 20px;
  max-width: none;
  padding: 12px 16px;
}

.model { grid-area: model; display: flex; flex-direction: column; gap: 8px; }
.masthead { grid-area: masthead; display: grid; gap: 10px; }

aside { grid-area: notices; display: grid; grid-template-columns: minmax(0, 1fr); gap: 8px; align-content: start; }
aside section { padding: 9px 12px; border-radius: 10px; background: var(--panel); }
aside p { margin: 2px 0 0; font-size: 0.84rem; line-height: 1.35; }
aside h2 { display: flex; justify-content: space-between; align-items: baseline; margin: 0; font-size: 1.1rem; }
aside h2 small { font: 0.78rem var(--font-sans); color: var(--faint); }
aside h2 .time { font-size: 1rem; font-weight: 700; font-variant-numeric: tabular-nums; color: var(--brass); }

dialog p { color: var(--cream); }

h1 { margin: 0; font-size: 1.9rem; line-height: 1.1; color: var(--brass); }
h1 em { font-size: 0.7em; font-weight: 400; color: var(--cream); }

@media (max-width: 1020px) {
  main { grid-template: "masthead" "model" "notices" / minmax(0, 1fr); padding: 10px; }
}
