.iron { fill: #171a22; }
.paint { fill: color-mix(in srgb, var(--livery) 80%, #1b2650); }
.window { fill: #fff0c4; }
.rider { fill: color-mix(in srgb, var(--tint) 75%, black); }
.brass { fill: var(--brass); }
.roof { fill: none; stroke: #cfc6b2; stroke-width: 6; stroke-linecap: round; }
.lining { stroke: var(--brass); stroke-width: 1.5; }
.wheel { fill: #171a22; stroke: #77808f; stroke-width: 2; }
