.cursor > rect { fill: #fff3; stroke: #fffaf0; stroke-width: 2.5; }
.cursor.refused > rect { fill: #b3372a22; stroke: #b3372a; stroke-dasharray: 6 5; }
.preview { opacity: 0.8; }
.catchment { fill: #fff2; stroke: #fffaf0; stroke-width: 1.5; stroke-dasharray: 7 6; }
