svg {
  --sky: #dcebf3, #fdeed6;
  --wall: #fffdf8;
  --flats: #e9c9b4;
  --windows: #5f7f90;
  --plant: #b9b2a4;
  display: block;
  width: 100%;
  max-height: 26rem;
  border-radius: 8px 8px 0 0;
  background: linear-gradient(var(--sky));
}

@media screen and (prefers-color-scheme: dark) {
  svg { --sky: #17232e, #33291f; --wall: #201f1d; --flats: #4d4039; --windows: #c9a55f; --plant: #57534b }
}

.wall { fill: var(--wall); stroke: #7d786d }
.flats { fill: var(--flats); stroke: #7d786d }
.windows { stroke: var(--windows); stroke-dasharray: 7 3.5 }
.plant { fill: var(--plant) }
.ground { stroke: #7d786d; stroke-width: 2.5 }
.closed { stroke: #f2bd3d; stroke-width: 5 }
.hazard { stroke: #4a443a; stroke-width: 5; stroke-dasharray: 4 6 }

text { dominant-baseline: central; text-anchor: end }
.storey { fill: var(--muted-foreground); font-size: 9px }
.letter { fill: var(--foreground); font-size: 8px; font-weight: 700; text-anchor: middle }
.more { fill: var(--foreground); font-weight: 700 }

.landing { fill: var(--bank); opacity: 0.17 }
.doors { fill: var(--bank); opacity: 0.26 }
.cable { stroke: var(--bank); stroke-width: 0.6; opacity: 0.6 }
.person { fill: color-mix(in srgb, var(--bank) 55%, var(--foreground)) }

.cab { fill: var(--card); stroke: var(--bank); stroke-width: 1.6 }
.idle { --bank: #7d786d }
.load { fill: var(--bank) }
.open .cab { fill: #ffd37a; filter: drop-shadow(0 0 2.5px #ffab1a) }

/* A card fits a sheet that's sideways. */
@media print {
  svg { max-height: 20rem }
}
