@import "stet/look";

@palette { color: #3f7423; gray: warm }

:root {
  --radius: 12px;
  --font-heading: "Iowan Old Style", "Palatino Linotype", Palatino, Georgia, serif;

  /* Whatever belongs to the trainee is drawn in the orange of her vest. */
  --own: light-dark(#c8490b, #ff9350);
}

html, body { background: light-dark(#f8f5ea, #171812) }
h1, h2, h3, h4, p { margin: 0 }
h2, h3 { font-family: var(--font-heading) }
h2 { font-size: 1.7rem }
h3 { font-size: 1.35rem }

/* A screen's heading takes the focus as it opens, and the browser scrolls it into view. The margin
   brings the masthead with it, so that the debrief after a call opens at the very top too. */
main h2 { outline: none; scroll-margin-top: 10rem }

.page { max-width: 84rem; margin: 0 auto; padding: 0 clamp(0.75rem, 2.5vw, 2rem) 1rem }

.masthead {
  display: flex;
  align-items: center;
  gap: 0.25rem;
  min-height: 3.25rem;
  margin-bottom: 0.75rem;
  border-bottom: 1px solid var(--border);
}

.masthead h1 { display: flex; align-items: center; gap: 0.5rem; margin-right: auto; font-size: 1.1rem }
.masthead img { width: 1.75rem }

.lead { max-width: 52rem; margin: 0.25rem 0 0.75rem; font-size: 1rem }
.panel { padding: 1rem 1.25rem; border: 1px solid var(--border); border-radius: var(--radius); background: var(--card) }

.pair { display: grid; grid-template-columns: repeat(2, minmax(0, 1fr)); gap: 1rem }

@media (width < 760px) {
  .pair { grid-template-columns: minmax(0, 1fr) }
}

/* This table has three factors, of three zones each. */
.tilt-card tr:is(:nth-child(3), :nth-child(6)) td { border-bottom: 1px solid var(--foreground) }

/* The notice above an earlier debrief mustn't cover whatever takes the focus. */
html:has(#looking-back) { scroll-padding-top: 5rem }

/* In their usual corner, toasts would cover the call buttons. */
.toasts { --toasts-inset: 0.5rem auto auto 0.5rem }

.big-figure { font-size: 2rem; font-weight: 700; font-variant-numeric: tabular-nums; line-height: 1.2 }
.big-figure small { font-size: 0.9rem; font-weight: 400 }

.band-0 { --band: #2c62ad; --on-band: #fff }
.band-1 { --band: #4f94d2 }
.band-2 { --band: #83bde4 }
.band-3 { --band: #bfe0ef }
.band-4 { --band: #fbf0b2 }
.band-5 { --band: #fadd6b }
.band-6 { --band: #f5bd2c }
.band-7 { --band: #df9400 }

/* On a narrow screen the tables are squeezed, so that the counts stay beside the shares. */
@media (width < 1240px) {
  .panel :is(th, td) { padding-inline: 0.2rem }
  .panel :is(th, td, th *) { white-space: normal; font-size: 0.8rem }
}

/* A phone's masthead has room for both buttons' words, but not for their icons too. */
@media (width < 520px) {
  .masthead { gap: 0 }
  .masthead h1 { font-size: 1rem; line-height: 1.1 }
  .masthead button { flex: none; padding-inline: 0.5rem }
  .masthead button svg { display: none }
}

@media (prefers-reduced-motion: reduce) {
  * { animation: none !important; transition: none !important }
}
