.timeline {
  display: grid;
  grid-template-columns: 9.5rem minmax(0, 1fr) 10rem;
  align-items: center;
  gap: 0.6rem 1.5rem;
  padding: 0 var(--margin);
}

.scrubber { position: relative; height: 68px; }
canvas { display: block; width: 100%; height: 100%; }
.moon { position: absolute; top: -4px; translate: -50%; }

.moon::after {
  content: "";
  position: absolute;
  inset: 100% auto auto calc(50% - 0.5px);
  height: 41px;
  border-left: 1px dotted var(--ink);
}

/* The slider overhangs by half a thumb on each side, so that the thumb lines up with the picture. */
input[type="range"] {
  --thumb: linear-gradient(var(--ink), var(--ink)) center / 2px 100% no-repeat,
    radial-gradient(circle at 50% 48px, var(--ink) 6px, transparent 7px);

  appearance: none;
  position: absolute;
  inset: 0 -12px;
  width: calc(100% + 24px);
  max-width: none;
  height: 56px;
  margin: 0;
  background: none;
  cursor: ew-resize;
}

input[type="range"]:focus-visible { outline: 2px solid var(--primary); outline-offset: -2px; }
input::-webkit-slider-runnable-track { height: 56px; background: none; }
input::-moz-range-track, input::-moz-range-progress { background: none; }

input::-webkit-slider-thumb {
  all: unset;
  display: block;
  width: 24px;
  height: 56px;
  background: var(--thumb);
}

input::-moz-range-thumb {
  width: 24px;
  height: 56px;
  border: 0;
  box-shadow: none;
  background: var(--thumb);
}

@media (max-width: 760px) {
  .timeline { grid-template-columns: 1fr 1fr; }
  .scrubber { grid-area: 1 / 1 / 2 / 3; }
}
