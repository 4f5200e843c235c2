.shadow { fill: #1d2a2a; opacity: 0.22; }
.paving { fill: #c99f7c; stroke: #a87c5d; stroke-width: 3; }
.platform { fill: #efe5cb; stroke: #b3a381; }
.flower-bed { fill: #5b9349; stroke: #efe5cb; stroke-width: 2.5; }
.flowers { stroke: #f6b8c4; stroke-width: 5; stroke-linecap: round; }
.way-in { fill: none; stroke: #fbf6d9; stroke-width: 3; stroke-linecap: round; }
.footpath { stroke: #f6edcd; stroke-width: 4.5; stroke-linecap: round; stroke-dasharray: 0.1 8; }

.awning { fill: #fbf1d8; stroke: #8a3b2e; stroke-width: 2; }
.awning-stripes { fill: none; stroke: #c2493a; stroke-width: 31; stroke-dasharray: 6.283; }
.finial { fill: var(--brass); stroke: #8a3b2e; stroke-width: 1.5; }
.shelter { fill: var(--livery); }
.shelter-stripes { stroke: #fbf1d8; stroke-width: 15; stroke-dasharray: 4; opacity: 0.75; }

.chimney { fill: #96604a; }
.walls { fill: #fbf1d8; }
.roof { fill: var(--tint); stroke: #3b2c26; stroke-opacity: 0.5; stroke-width: 1.5; stroke-linejoin: round; }
.door { fill: #6b4a32; }
.windows { fill: #ffc94d; stroke: #6b4a32; }

text {
  font-size: 12.5px;
  font-weight: 700;
  text-anchor: middle;
  fill: #fffaf0;
  stroke: #27352e;
  stroke-width: 3.2;
  stroke-linejoin: round;
  paint-order: stroke;
}
.problem rect { fill: #b3372a; }
.problem text { stroke: none; font-size: 11.5px; }
.timetable-mark circle { fill: #ffd966; stroke: #27352e; stroke-width: 1.4; }
.timetable-mark path { fill: none; stroke: #27352e; stroke-width: 1.4; stroke-linecap: round; }
