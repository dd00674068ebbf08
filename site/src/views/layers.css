path { fill: none; fill-rule: evenodd; stroke-linecap: round; stroke-linejoin: round }

.grid path { stroke: rgb(255 214 150 / 0.07); vector-effect: non-scaling-stroke }

.pool {
  fill: color-mix(in srgb, var(--well) 20%, #08111c);
  stroke: color-mix(in srgb, var(--well) 55%, #08111c);
  stroke-width: 2.5;
}
.tails { stroke: var(--well); stroke-opacity: 0.4; stroke-width: 3; stroke-linecap: butt; stroke-linejoin: bevel }
.markers { stroke: var(--well); stroke-width: 6.5 }

.routes { stroke: var(--well); stroke-opacity: 0.6; stroke-width: 2.5 }
.first-route { stroke: color-mix(in srgb, var(--well) 70%, #fff); stroke-width: 8 }

.swept { stroke: #06101c; stroke-opacity: 0.45; stroke-width: 2 }
.stripe { fill: var(--oil); fill-opacity: 0.4 }
.never-swept { fill: url(#stripes); stroke: var(--oil); stroke-width: 3 }
