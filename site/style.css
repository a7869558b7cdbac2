@import "stet/look";

@palette { color: #3f7423; gray: warm }

:root {
  --radius: 12px;
  --font-heading: "Iowan Old Style", "Palatino Linotype", Palatino, Georgia, serif;

  /* Whatever belongs to the trainee is drawn in the orange of her vest. */
  --own: light-dark(#c8490b, #ff9350);
}

html, body { background: light-dark(#f8f5ea, #171812) }
h1, h2, h3, h4, p { margin: 0 }
h2, h3 { font-family: var(--font-heading) }
h2 { font-size: 1.7rem }
h3 { font-size: 1.35rem }

.page { max-width: 84rem; margin: 0 auto; padding: 0 clamp(0.75rem, 2.5vw, 2rem) 1rem }

.masthead {
  display: flex;
  align-items: center;
  gap: 0.25rem;
  min-height: 3.25rem;
  margin-bottom: 0.75rem;
  border-bottom: 1px solid var(--border);
}

.masthead h1 { display: flex; align-items: center; gap: 0.5rem; margin-right: auto; font-size: 1.1rem }
.masthead img { width: 1.75rem }

.panel { padding: 1rem 1.25rem; border: 1px solid var(--border); border-radius: var(--radius); background: var(--card) }

@media (prefers-reduced-motion: reduce) {
  * { animation: none !important; transition: none !important }
}
