path { fill: none; }
.parapet { stroke: #8a3b2e; stroke-width: 34; }
.deck { stroke: #c79d68; stroke-width: 26; }
.ballast { stroke: #cfc3a5; stroke-width: 25; }
.sleepers { stroke: #87664a; stroke-width: 18; stroke-dasharray: 3.4 4.2; stroke-dashoffset: -2; }
.rails { stroke: #454850; stroke-width: 2.2; }
