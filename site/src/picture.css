.picture {
  --lit: color-mix(in oklab, var(--resin), white 50%);
  --shaded: color-mix(in oklab, var(--resin), black 28%);
  --deep: color-mix(in oklab, var(--resin), black 58%);
  display: block;
  width: 100%;
  height: auto;
}

.color-blue { --resin: #2f86e0; }
.color-yellow { --resin: #fbc21b; }
.color-red { --resin: #ea4a35; }
.color-violet { --resin: #9a63dd; }
.color-green { --resin: #35ae66; }
.color-timber { --resin: #ddb07a; }
.color-black { --resin: #3a3a3e; }
.color-white { --resin: #fbfbfd; }
.color-orange { --resin: #f7861c; }
.color-pink { --resin: #f58fc0; }

/* White would otherwise be lost against the page. */
.color-white .face { stroke: var(--shaded); stroke-width: 1; }

.swatch { display: inline-flex; align-items: center; gap: 0.4em; }

.swatch::before {
  content: "";
  flex: none;
  width: 1.1em;
  height: 1.1em;
  border: 1px solid var(--pencil);
  border-radius: 3px;
  background: var(--resin);
  print-color-adjust: exact;
}

.shadow { fill: #3a2a1022; }
.flank { fill: var(--shaded); }
.face { fill: var(--resin); }
.lit { fill: var(--lit); }
.recess { fill: var(--deep); }
.ridge { fill: none; stroke: var(--lit); stroke-width: 4; stroke-linecap: round; }
.hollow { fill: none; stroke: #fffc; stroke-width: 1.3; stroke-dasharray: 4 4; }
.thumb { fill: var(--shaded); stroke: var(--lit); stroke-width: 1; }
.bolt { fill: #17140f; stroke: #dfe1e3; stroke-width: 3; }
.screw { fill: #17140f; stroke: var(--lit); stroke-width: 1; }
.paints { position: absolute; width: 0; height: 0; }

.absent {
  fill: none;
  stroke: currentColor;
  stroke-width: 1.5;
  stroke-dasharray: 4 4;
  vector-effect: non-scaling-stroke;
}
