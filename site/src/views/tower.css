svg {
  display: block;
  width: 100%;
  max-height: 26rem;
  border-radius: 8px 8px 0 0;
  background: linear-gradient(light-dark(#dcebf3, #17232e), light-dark(#fdeed6, #33291f));
}

.wall { fill: light-dark(#fffdf8, #201f1d); stroke: light-dark(#8c867a, #6f6a61) }
.flats { fill: light-dark(#e9c9b4, #4d4039); stroke: light-dark(#8c867a, #6f6a61) }
.windows { stroke: light-dark(#5f7f90, #e7bf6e); stroke-dasharray: 7 3.5 }
.plant { fill: light-dark(#b9b2a4, #57534b) }
.ground { stroke: light-dark(#5d584e, #8c867a); stroke-width: 2.5 }
.closed { stroke: #f2bd3d; stroke-width: 5 }
.hazard { stroke: #4a443a; stroke-width: 5; stroke-dasharray: 4 6 }

text { dominant-baseline: central; text-anchor: end }
.storey { fill: var(--muted-foreground); font-size: 9px }
.more { fill: var(--foreground); font-weight: 700 }

.landing { fill: var(--bank); opacity: 0.17 }
.doors { fill: var(--bank); opacity: 0.26 }
.cable { stroke: var(--bank); stroke-width: 0.6; opacity: 0.6 }
.person { fill: color-mix(in srgb, var(--bank) 55%, var(--foreground)) }

.cab { fill: var(--card); stroke: var(--bank); stroke-width: 1.6 }
.load { fill: var(--bank) }
.open .cab { fill: #ffd37a; filter: drop-shadow(0 0 2.5px #ffab1a) }
