.clay-cream { --clay: #ecd9b4; --slip: #d3b585 }
.clay-ochre { --clay: #e0a446; --slip: #f0c675 }
.clay-red { --clay: #c85c37; --slip: #df8658 }
.clay-brown { --clay: #8e5136; --slip: #ad7250 }
.clay-blue { --clay: #5b93ab; --slip: #88b8c8 }
.clay-green { --clay: #7c9d5c; --slip: #a4bd7d }

.body { fill: var(--clay) }
.edge { fill: none; stroke: #24150c99; stroke-width: 0.035; stroke-linejoin: round }
.grain, .edge, .lit, .shaded { pointer-events: none }
.stripe { fill: var(--slip) }
.comb { fill: none; stroke: #3a1d0c; stroke-width: 0.06; opacity: 0.33 }
.lit { fill: #fff8e8 }
.shaded { fill: #2b1206 }
