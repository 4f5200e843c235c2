.skin-0 { --skin: #f0c7a2; }
.skin-1 { --skin: #d9a273; }
.skin-2 { --skin: #b87a50; }
.skin-3 { --skin: #93603f; }
.hair-0 { --hair: #b9532b; }
.hair-1 { --hair: #2a2020; }
.hair-2 { --hair: #dcd8d0; }
.hair-3 { --hair: #4c3022; }
.hair-4 { --hair: #dcb35c; }

path { stroke-linecap: round; stroke-linejoin: round; }
.legs, .sleeve, .face, .string, .tubing { fill: none; }

.shadow { fill: #0004; }
.skin { fill: var(--skin); }
.hair { fill: var(--hair); }
.hat { fill: #232b42; stroke: #ffffff30; }
.face { stroke: #35211a; stroke-width: 1.2; }
.legs { stroke: #232b42; stroke-width: 7; }
.coat { fill: var(--tint); }
.shirt { fill: var(--cream); }
.sleeve { stroke: color-mix(in srgb, var(--tint) 78%, black); stroke-width: 6; }

.wood { fill: #a9582a; stroke: #58290f; stroke-width: 1.2; }
.ebony { stroke: #2b1c16; stroke-width: 3.6; }
.string { stroke: var(--cream); stroke-width: 0.8; }
.stick { stroke: #f5e2b8; stroke-width: 1.8; }
.brass { fill: #ffdd75; stroke: #9a6a14; stroke-width: 0.8; }
.tubing { stroke: #ffdd75; stroke-width: 2.4; }
.stand { stroke: #c5cad3; stroke-width: 1.6; }
.shell { fill: #b3372a; stroke: var(--cream); stroke-width: 1.5; }
.drumhead { fill: var(--cream); stroke: #b3372a; stroke-width: 3.5; }
