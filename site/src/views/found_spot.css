.found circle { fill: none; stroke: #e79a2b; stroke-width: 3; vector-effect: non-scaling-stroke }
.found .rim { stroke: #10162a; stroke-width: 6 }
