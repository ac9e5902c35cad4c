.chart {
  display: grid;
  grid-template: ". letters ." auto "numbers sea coast" auto / 1.1rem minmax(0, 1fr) 7%;
  print-color-adjust: exact;
}

.letters, .numbers { display: grid; place-items: center; color: var(--muted-foreground); font-size: 0.85rem; font-weight: 600 }
.letters { grid-area: letters; grid-auto-flow: column; grid-auto-columns: 1fr }
.numbers { grid-area: numbers; justify-items: start }

.sea {
  grid-area: sea;
  display: grid;
  grid-template: repeat(8, minmax(0, 1fr)) / repeat(8, minmax(0, 1fr));
  aspect-ratio: 1;
  border-radius: 0.4rem 0 0 0.4rem;
  background:
    linear-gradient(to left, var(--sea-line) 1px, transparent 0) 0 0 / 12.5% 100%,
    linear-gradient(to top, var(--sea-line) 1px, transparent 0) 0 0 / 100% 12.5%,
    var(--sea);
}

.coast { grid-area: coast; position: relative; overflow: hidden; border-radius: 0 0.4rem 0.4rem 0; background: var(--sea) }
.coast svg { position: absolute; width: 100%; height: 100% }
.coast path { fill: var(--sand); stroke: var(--shore); stroke-width: 1.5px; vector-effect: non-scaling-stroke }
.coast span {
  position: absolute;
  inset: 0 0 0 auto;
  writing-mode: vertical-rl;
  text-align: center;
  text-transform: uppercase;
  letter-spacing: 0.3em;
  font-size: 0.6rem;
  line-height: 1.5;
  color: var(--on-sand);
}
