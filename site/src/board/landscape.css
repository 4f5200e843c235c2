.meadow { fill: #9dbf6e; }
.mown { fill: #a4c575; }
.tufts, .daisies, .patch, .ripples, .bushes { fill: none; stroke-linecap: round; }
.tufts { stroke: #82a857; stroke-width: 1.3; }
.daisies { stroke: #fbf6d9; stroke-width: 2.6; }

.heath { stroke: #b7b67c; stroke-width: 70; }
.shade { stroke: #7ba55c; stroke-width: 74; }
.shore { stroke: #dfd5a3; stroke-width: 68; }
.shallows { stroke: #7dbfd0; stroke-width: 58; }
.deeps { stroke: #62abc7; stroke-width: 42; }
.ripples { stroke: #c5e8ee; stroke-width: 1.6; }

.shadow { fill: #1d2a2a; opacity: 0.2; }
.trunk { stroke: #6b4a32; stroke-width: 3.5; }
.tree-0 .leaves { fill: #2f6b4f; }
.tree-1 .leaves { fill: #47894a; }
.tree-2 .leaves { fill: #649c42; }
.sunlit { fill: #f3f7b0; opacity: 0.18; }
.bushes { stroke: #47894a; stroke-width: 13; }
.crag { fill: #a3937f; }
.summit { fill: #f0eadb; }
