.easel {
  display: grid;
  grid-template: ". letters" auto "numbers map" auto / 0.7rem minmax(0, 1fr);
  color: var(--faded-ink);
  font-size: 0.68rem;
  line-height: 1.3;
  user-select: none;
}

.letters { grid-area: letters; display: grid; grid-auto-columns: 1fr; grid-auto-flow: column; text-align: center; }
.numbers { grid-area: numbers; display: grid; align-items: center; }
canvas { grid-area: map; width: 100%; height: auto; }

.fields { grid-area: map; display: grid; grid-template: repeat(7, minmax(0, 1fr)) / repeat(9, minmax(0, 1fr)); }
.fields button { min-width: 0; min-height: 0; height: auto; padding: 0; border-radius: 0; background: none; touch-action: manipulation; }
.fields .chosen { box-shadow: inset 0 0 0 2px white; }
.fields button:focus-visible { z-index: 1; outline: 3px solid var(--ink); outline-offset: 0; box-shadow: inset 0 0 0 3px white; }

@media (hover: hover) {
  .fields button:hover { background: rgb(255 255 255 / 0.3); }
}
