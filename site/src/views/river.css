/* The padding keeps the zoom buttons off the last band. */
svg { display: block; width: 100%; max-height: 85vh; padding-bottom: 2.5rem; font-size: 12px }

.ground-0 { --hue: 125 }
.ground-1 { --hue: 200 }
.ground-2 { --hue: 290 }
.ground-3 { --hue: 100 }
.ground-4 { --hue: 160 }
.ground-5 { --hue: 240 }
.ground-6 { --hue: 80 }
.ground-7 { --hue: 40 }
.ground-8 { --hue: 345 }

path { --ground: light-dark(oklch(0.81 0.105 var(--hue)), oklch(0.48 0.09 var(--hue))); fill: var(--ground) }

/* The stroke keeps a sliver of ground in sight. */
.ribbon { opacity: 0.6; stroke: var(--ground); stroke-width: 0.8 }
.new-ground { --ground: var(--muted-foreground) }
.retired path { fill: var(--accent) }
.retired text { paint-order: stroke; stroke: var(--card); stroke-width: 4px }
.picked path { stroke: var(--foreground); stroke-width: 1.8 }
.faded path { opacity: 0.45 }
.ribbon.faded { opacity: 0.22 }

text { fill: var(--foreground); dominant-baseline: central }
.name { font-size: 13.5px; font-weight: 700 }
.last { text-anchor: end }
.day, .faded text { fill: var(--muted-foreground) }
.rule { stroke: var(--border) }
