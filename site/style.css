@import "stet/look";

@palette { color: #2f6b3c; gray: warm }

:root {
  --font-heading: "Iowan Old Style", "Palatino Linotype", Palatino, Georgia, "Liberation Serif", serif;
  --font-size: 14.5px;
  --radius: 8px;
  --background: var(--card);
  --paper: light-dark(#f7f4ea, #171814);
  --measured: light-dark(#3c7d47, #6fb878);
  --apportioned: light-dark(#d9962b, #e0a648);
  --estimate-text: light-dark(#8a5300, #f0c27a);
  --hatch: light-dark(#c9861f70, #e0a64855);
  --low-yield: light-dark(#f8f8e4, #23281d);
  --high-yield: light-dark(#7dbf7c, #2d6f3b);
}

html, body { background: var(--paper) }

h1, h2, h3 { font-family: var(--font-heading); letter-spacing: 0 }
h2 { font-size: 1.35rem }
h2 small { font: 0.85rem var(--font-sans); color: var(--muted-foreground) }

.page { max-width: 88rem; margin: auto; padding: 1.1rem clamp(0.75rem, 2.5vw, 2rem) 3rem }
.page, main { display: grid; grid-template-columns: minmax(0, 1fr); gap: 1rem }

.masthead { display: flex; flex-wrap: wrap; align-items: center; gap: 0.8rem }
.masthead hgroup { flex: 1 1 16rem }
.masthead > svg {
  flex: none;
  width: 2.9rem;
  height: 2.9rem;
  padding: 0.6rem;
  border-radius: var(--radius);
  background: var(--primary);
  color: var(--primary-foreground);
}
.masthead h1 { font-size: 1.65rem; line-height: 1.15 }
.masthead p { margin: 0; color: var(--muted-foreground) }

/* Every stage is laid out on sheets. */
.sheet {
  display: grid;
  grid-template-columns: minmax(0, 1fr);
  align-content: start;
  gap: 0.8rem;
  padding: 1rem 1.15rem;
  border: 1px solid var(--border);
  border-radius: calc(var(--radius) * 1.5);
  background: var(--card);
}
.sheet :is(p, h2, h3), .sheet > * { margin-block: 0 }
.sheet > header { display: flex; flex-wrap: wrap; align-items: center; justify-content: space-between; gap: 0.5rem 1rem }

.alert { display: flex; flex-wrap: wrap; align-items: center; justify-content: space-between; gap: 0.5rem 1rem; margin: 0 }
.alert button { background: var(--card) }

[role="tabpanel"] { display: grid; grid-template-columns: minmax(0, 1fr); gap: 1rem; padding: 0; margin: 0 }

/* An estimate looks the same wherever it's drawn. */
.estimate { color: var(--estimate-text); font-style: italic }
.hatched {
  background-image: repeating-linear-gradient(135deg, var(--hatch) 0 1.5px, transparent 1.5px 6px);
}

.measured { background-color: var(--measured) }
.apportioned {
  background: repeating-linear-gradient(135deg, #fff6 0 1.5px, transparent 1.5px 5px) var(--apportioned);
}

.legend { display: flex; flex-wrap: wrap; gap: 0.3rem 1.2rem; padding: 0; list-style: none; font-size: 0.82rem; color: var(--muted-foreground) }
.legend li { display: flex; align-items: center; gap: 0.4rem; margin: 0 }
.legend i { width: 1.6rem; height: 0.85rem; border-radius: 3px; box-shadow: inset 0 0 0 1px var(--border) }
