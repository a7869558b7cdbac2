.bench { display: flex; flex-wrap: wrap; gap: 1rem 2rem; align-items: center; justify-content: space-between; margin-top: 1rem }
.refractometer { display: flex; gap: 0.9rem; align-items: center }
.refractometer svg { width: 6rem; border: 6px solid #2b2f31; border-radius: 50%; font-size: 12px }
.juice { transition: translate 0.5s }

.tray { flex: 1 1 27rem }
ol { display: grid; grid-template-columns: repeat(15, minmax(0, 2.3rem)); gap: 3px; margin: 0.4rem 0 0; padding: 0 }
li { display: grid; place-items: center; margin: 0; aspect-ratio: 1; border-radius: 50%; background: var(--muted); box-shadow: inset 0 2px 3px #0002 }

.reading {
  background: var(--band);
  box-shadow: inset 0 0 0 2px #7b5a2c;
  color: var(--on-band, #1d1a10);
  font-size: 0.75rem;
  font-weight: 700;
  animation: drop-in 0.3s;
}

@keyframes drop-in { from { translate: 0 -1.5rem; opacity: 0 } }

@media (width < 760px) {
  .bench { gap: 1rem 0.5rem }
  .refractometer svg { width: 4.2rem }
  .tray { order: -1 }
  ol { grid-template-columns: repeat(10, minmax(0, 2.3rem)) }
}
